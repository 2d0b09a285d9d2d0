# Wagon Custody Reconciler
A leasing firm's server that matches railways' reports of handing over wagons. SPEC.md describes it.
