
2936989914 4511 16 2 3028
