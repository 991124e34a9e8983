
3351121328 12936 20 2 5107
