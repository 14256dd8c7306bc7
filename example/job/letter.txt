Please keep the page turns of the manuscript, and send proofs by March.
