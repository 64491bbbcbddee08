2027-01-07 02:13:12.880 UTC [611] LOG:  checkpoint complete: 214 buffers
2027-01-07 02:13:39.512 UTC [7702] LOG:  statement: ALTER TABLE orders ALTER COLUMN total TYPE numeric(12,2)
2027-01-07 02:13:41.407 UTC [7731] job=8843 LOG:  still waiting for RowExclusiveLock on orders
2027-01-07 02:14:10.409 UTC [7731] job=8843 ERROR:  statement timeout
2027-01-07 02:14:56.610 UTC [7702] LOG:  duration: 77098.114 ms
2027-01-07 02:14:56.640 UTC [7748] LOG:  acquired RowExclusiveLock on orders
