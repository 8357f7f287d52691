regions: eu us

# region  message  part/parts  attempt  status
eu        invoice  1/2         1        delivered
us        invoice  2/2         1        failed
us        invoice  2/2         2        delivered
