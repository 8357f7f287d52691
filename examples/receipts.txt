regions: eu us ap

# region  message  part  attempt  status
us        code     1/1   1        delivered
eu        code     1/1   1        failed      # overtaken by the delivery
ap        code     1/1   1        sent

eu        invoice  1/2   1        delivered
us        invoice  2/2   1        failed
ap        invoice  2/2   2        sent        # a retry
ap        invoice  2/2   2        delivered
us        invoice  1/2   1        delivered   # a repeat

eu        offer    1/3   1        read
us        offer    2/3   1        failed
ap        offer    2/3   1        expired

# The carriers have no more receipts for these.
closed: invoice offer
