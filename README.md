# Shrinking unused data access

An HTTP service that trims analysts' data grants to the columns, states and history that they really use.
