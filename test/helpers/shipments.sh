# Large shipments for the scripts in test/. Each function writes the files order and packing.csv.

six_sizes=S1,S2,S3,S4,S5,S6
six_size_heading=carton,destination,assortment,color,$six_sizes
one_size_heading=carton,destination,assortment,color,M

# A plain order of four colors. Each of 20 destinations may be 897 short of its 29,904 garments,
# which is 74 cartons of 12. On each line some cartons lack their S1: by turns, that's each of $2
# numbers from $1 up, and on the first line it's $3 more.
write_plain() {
  awk -v heading=$six_size_heading -v least="$1" -v spread="$2" -v more="$3" 'BEGIN {
    print "sizes S1 S2 S3 S4 S5 S6" > "order"
    print heading > "packing.csv"
    for (c = 0; c < 4; c++) {
      printf "assortment A%d C%d S1=1 S2=2 S3=3 S4=3 S5=2 S6=1\n", c, c > "order"
      for (d = 0; d < 20; d++) {
        printf "ship D%d A%d=623\n", d, c > "order"
        lacking = least + (c + d) % spread + (c + d == 0 ? more : 0)
        row = "%d-%d,D%d,A%d,C%d,%d,2,3,3,2,1\n"
        printf row, last + 1, last + 623 - lacking, d, c, c, 1 > "packing.csv"
        printf row, last + 624 - lacking, last + 623, d, c, c, 0 > "packing.csv"
        last += 623
      }
    }
    print "limit short=3%\nlimit color short=4%\nlimit destination short=3% over=0" > "order"
    print "limit destination color short=5%\nlimit destination color size short=6%" > "order"
  }'
}

# Ten mixes that each have every color and size, with a limit at each of the 16 levels. Of each
# line's 250 cartons, 10 lack the first color's S1.
write_ten_mixes() {
  awk -v heading=$six_size_heading 'BEGIN {
    print "sizes S1 S2 S3 S4 S5 S6" > "order"
    print heading > "packing.csv"
    for (a = 0; a < 10; a++) {
      mix = ""
      for (c = 0; c < 4; c++) {
        mix = mix " C" c
        rest[c] = ""
        for (s = 1; s <= 6; s++) {
          seed = (seed * 75 + 74) % 65537
          mix = mix " S" s "=" 2 + seed % 4
          if (s == 1) first[c] = 2 + seed % 4; else rest[c] = rest[c] "," 2 + seed % 4
        }
      }
      print "assortment A" a mix > "order"
      for (d = 0; d < 20; d++) {
        printf "ship D%d A%d=250\n", d, a > "order"
        for (c = 0; c < 4; c++) {
          row = "%d-%d,D%d,A%d,C%d,%d%s\n"
          printf row, last + 1, last + 240, d, a, c, first[c], rest[c] > "packing.csv"
          printf row, last + 241, last + 250, d, a, c, c ? first[c] : 0, rest[c] > "packing.csv"
        }
        last += 250
      }
    }
    split("destination assortment color size", words)
    for (level = 0; level < 16; level++) {
      text = "limit"
      for (w = 1; w <= 4; w++) if (int(level / 2 ^ (w - 1)) % 2) text = text " " words[w]
      print text " short=" (level == 0 ? 0.5 : level % 4 > 1 ? 12 : 6) "%" > "order"
    }
  }'
}

# Each of $1 stores orders five cartons of 24, and may be $2 short. It gets four, and one of $3
# garments, or of $4 at every other store. The last carton is marked for no store at all.
write_stores() {
  awk -v heading=$one_size_heading -v stores="$1" -v short="$2" -v odd="$3" -v even="$4" 'BEGIN {
    print "sizes M\nassortment SOLID Navy M=24\nlimit destination short=" short > "order"
    print heading > "packing.csv"
    for (n = 1; n <= stores; n++) {
      printf "ship D%d SOLID=5\n", n > "order"
      printf "%d-%d,D%d,SOLID,Navy,24\n", 5 * n - 4, 5 * n - 1, n > "packing.csv"
      printf "%d,D%d,SOLID,Navy,%d\n", 5 * n, n, n % 2 ? odd : even > "packing.csv"
    }
    print 5 * stores + 1 ",Nowhere,SOLID,Navy,1" > "packing.csv"
  }'
}
