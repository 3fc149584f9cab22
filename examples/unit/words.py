WORDS = ["ᎣᏏᏲ", "ᏩᏙ"]


def ask(ᎠᏓ):
    print(ᎠᏓ)
