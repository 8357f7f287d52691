statuses: sent failed expired undeliverable delivered read

failed supersedes sent
expired supersedes sent

# Neither of these two supersedes the other, so this says what they add up to.
undeliverable supersedes failed expired

# A carrier that gave up may turn out to have got through.
delivered supersedes undeliverable
read supersedes delivered

expired means failed
undeliverable means failed
read means delivered
