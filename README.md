# dotlabel

Lays out labels on a printer's dot grid, and writes them as packed one-bit rows.
