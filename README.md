# Fraction collector director
A library for a C program that runs a chromatography column. It decides when to switch test tubes.
