root /work/ledger
ignore /usr
temp /tmp

step generate
  in rates.csv
  out gen/rates.h

step compile
  dir src
  in src/main.c src/legacy.h
  out obj/main.o

step link
  in obj/main.o
  out ledger
