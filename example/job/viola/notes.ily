e'2 d' c'1
