# Paddy Water Turns

An HTTP service where rice farmers book and trade turns at canal gates. SPEC.md describes it.
