А—р@dНМйсЩМ]џDџЮMЬЫљЉћА(cњn€~‡Pќ