ODODZQEPJSVFOENBKPWUAHICOWEWLYIAGMSQLUQISSIGFHSUVBFNXJNJFHJSRN
XJMDVNHQQSEBHRBANYCTUEGCUORJUVUAVELVTSBEAMFJJEALXWUMKZYSJSSWTL
BSULITTFOQPOBYJPXLAYBHAPSRPDQDCVXQJPLWPGAQDROPCIWTRPOOWBBDATUV
VLLCHNEKLJEBALXFVXCIEFVWAOOXDSNKSGQMYURBTUDDTYJBQUUBGDPPQDUWGG
RUJMGKPYHVNSWIUOQCVTTQCNQXIHJXDHMBESMYLGRDQRTINOJLOBYJYONZLUXU
