expect fits("19?5", 1925) and fits("19?5", 1905) and not fits("19?5", 1926)
expect fits("?3", 3) and fits("3", 3) and not fits("3", 13)
expect extremes("19?5") == (1905, 1995)
expect extremes("????") == (0, 9999)
