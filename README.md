# stepchart
Runs the commands of a sequential step chart. So far, `stepchart check CHART` looks for mistakes in one.
