
2268438649 8312 13 2 4408
