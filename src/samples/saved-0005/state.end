
452905023 4734 17 2 3149
