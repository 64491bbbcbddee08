2027-01-07 02:14:30,215 INFO worker-2 finished job=8842 in 212ms
2027-01-07 02:14:45,204 INFO worker-1 started job=8843 charge order=5513
2027-01-07 02:15:05,000 WARNING backlog is 7 jobs and growing
2027-01-07 02:15:16,530 ERROR worker-1 job=8843 failed
Traceback (most recent call last):
  File "jobs/charge.py", line 41, in mark_paid
psycopg.errors.QueryCanceled: canceling statement due to statement timeout
2027-01-07 02:16:04,871 INFO backlog is 0 jobs
