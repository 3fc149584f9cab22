import words

print(words.ᎳORDS)
words.ask(DᏓ="wood")
