# Bids on Part of a Slab

An HTTP service that takes sealed bids for lengths of rare timber, and chooses the saw cuts that earn
the most from each slab.
