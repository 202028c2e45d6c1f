
3642042838 11841 21 2 5391
