# Refused: a part that's both failed and delivered could be either disputed or refunded.
statuses: sent failed delivered disputed refunded closed

failed supersedes sent
delivered supersedes sent
disputed supersedes failed delivered
refunded supersedes failed delivered
closed supersedes disputed refunded
