# racksensors
Stores a data center's temperature history as a few leading sensors, and scaled copies of them. SPEC.md describes it.
