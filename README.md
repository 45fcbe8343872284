# allpairs
Covers every pair of points with a short list of well-separated cluster pairs.
