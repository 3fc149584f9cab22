WORD = "ᎣᏏᏲ"  # hello
ᎠᎹ = "water"
print(ᎳORD, ᎠᎹ, "ᎳORD")
