
2454909909 16805 41 2 5007
