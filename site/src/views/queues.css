small { flex: none; width: 4.6rem; text-align: end }
