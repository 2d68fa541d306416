
2049563498 22072 35 3 6178
