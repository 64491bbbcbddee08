2027-01-07T02:13:49.340Z INFO  200 POST /checkout job=8842 1408ms
2027-01-07T02:14:02.118Z INFO  enqueued charge job=8843 order=5513
2027-01-07T02:14:19.027Z WARN  connection pool 18/20 in use
2027-01-07T02:14:34.302Z ERROR 503 GET /healthz connection pool exhausted
2027-01-07T02:14:36.870Z ERROR 500 POST /checkout job=8843 reported failure
2027-01-07T02:14:44.310Z ERROR 503 GET /healthz connection pool exhausted
2027-01-07T02:15:24.655Z INFO  200 POST /checkout job=8851 1377ms
2027-01-07T02:15:34.306Z INFO  200 GET /healthz 3ms
2027-01-07T02:15:41.912Z INFO  200 GET /orders/5521 38ms
