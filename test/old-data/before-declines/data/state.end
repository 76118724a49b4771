
2452066577 10876 24 2 4381
