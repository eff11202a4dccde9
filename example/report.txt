Pipeline storefront
  Before: 51 minutes
  After:  57 minutes in 4 stages
  Added:  6 minutes
  Without shifting jobs, it would take 12 minutes more.

Schedule
  Stage  Job                  Minutes  Old start  New start  Added wait
      1  build                      6          0          0           0
      1  lint                       2          0          0           0
      2  licenses                  18          0          6           6  shifted from stage 1
      2  checkout-test             20          6          6           0
      3  load-test                 22         26         26           0
      3  sign-off (approval)       15         26         26           0
      4  deploy                     9         41         48           7
      4  load-report                3         48         48           0

Files carried
  shop.tar from build, through stages 2 to 3

Failures that would now block unrelated work
  build blocks licenses
  lint blocks licenses, checkout-test, load-test, load-report
  licenses blocks load-test, sign-off, deploy, load-report
  checkout-test blocks load-test, load-report
  load-test blocks deploy

Approvals that would now block unrelated work, until they're given
  sign-off blocks load-report
