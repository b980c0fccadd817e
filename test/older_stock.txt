# vowels CAPITAL | back | front
# In an ending, the capital becomes whichever vowel matches the word.
vowels A | a | ä
vowels O | o | ö
vowels U | u | y
neutral e
neutral i

# change strong | weak
# It's made just before a stem's last vowel, and the longest wins.
# A dash drops the letter. The same on both sides means it stays.
change kk | k
change pp | p
change tt | t
change nk | ng
change mp | mm
change lt | ll
change nt | nn
change rt | rr
change k | -
change p | v
change t | d
change sk | sk
change st | st
change tk | tk

# ending name | letters | weak or strong | meaning
# Only a weak ending changes consonants. V repeats the last vowel.
ending inessive | ssA | weak | in the _
ending elative | stA | weak | from inside the _
ending illative | Vn | strong | into the _
ending adessive | llA | weak | on the _
ending ablative | ltA | weak | off the _
ending allative | lle | weak | onto the _
ending genitive | n | weak | of the _
ending essive | nA | strong | as the _
ending translative | ksi | weak | turning into the _

# noun word | meaning
noun talo | house
noun koulu | school
noun kylä | village
noun metsä | forest
noun kirja | book
noun laiva | ship
noun juna | train
noun hylly | shelf
noun tuoli | chair
noun seinä | wall
noun peili | mirror
noun keittiö | kitchen
noun kukka | flower
noun laukku | bag
noun mökki | cottage
noun kirkko | church
noun kauppa | shop
noun kuppi | cup
noun keppi | stick
noun kaappi | cupboard
noun matto | rug
noun hattu | hat
noun teltta | tent
noun kenttä | sports field
noun kenkä | shoe
noun kaupunki | city
noun sänky | bed
noun kampa | comb
noun rumpu | drum
noun silta | bridge
noun pelto | field
noun kulta | gold
noun ranta | beach
noun lintu | bird
noun häntä | tail
noun parta | beard
noun virta | stream
noun jalka | foot
noun reikä | hole
noun leipä | bread
noun tupa | cabin
noun kylpy | bath
noun katu | street
noun pöytä | table
noun koti | home
noun kahvipöytä | coffee table
noun tasku | pocket
noun lasku | bill
noun tiski | counter
noun posti | post office
noun puisto | park
noun kirjasto | library
noun matka | trip
noun mutka | bend

# Add "stem" if endings don't attach to the word itself.
noun järvi | lake | stem järve
noun ovi | door | stem ove
noun saari | island | stem saare
noun hevonen | horse | stem hevose
noun lampi | pond | stem lampe
noun varsi | handle | stem varte
noun mäki | hill | stem mäke
noun joki | river | stem joke
noun lehti | leaf | stem lehte
noun käsi | hand | stem käte
noun vesi | water | stem vete
noun putki | pipe | stem putke

# Exceptions. "weak" lists the stem to use before every weak ending.
noun auto | car | weak auto
noun muki | mug | weak muki
noun aika | time | weak aja
noun poika | boy | weak poja
noun puku | suit | weak puvu
noun jälki | footprint | stem jälke | weak jälje

# An ending's name lists the whole word for that ending.
noun maa | land | illative maahan
noun puu | tree | illative puuhun
noun tie | road | illative tiehen
noun yö | night | illative yöhön
noun huone | room | stem huonee | illative huoneeseen
noun vene | boat | stem venee | illative veneeseen
