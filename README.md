# subtotals
Keeps a summary of every branch of a changing hierarchy, and reports which summaries changed.
