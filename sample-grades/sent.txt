# The pages that have gone to the printer, one on each line.
