# sorn
A package for calculating with uncertain numbers, each of which is a set of ranges.
