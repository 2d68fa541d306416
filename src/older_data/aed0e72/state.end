
2229800230 15728 23 3 5927
