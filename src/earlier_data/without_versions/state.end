
2551953243 19714 12 3 13677
