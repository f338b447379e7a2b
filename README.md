# Qubit Readout Ledger

An HTTP service that totals a quantum lab's measurement outcomes, and corrects them for readout
mistakes using the calibrations taken around each batch.
