ADO AFT AHA AHI AID AIL ALE ALP AMP APP APT ARC ARE ASP ATE AUK AWE AWL AYE BAA BAH BEG BIO BIZ
BOA BOB BOD BOG BOO BOP BOT BRA BRO BUM BUR BUT BYE CAD CAM COB CON COO COP COS COX COY CUD CUR
DAB DAD DEB DID DIN DIS DOC DOE DON DOS DUB DUD DUE DUG DUH DUN DUO EBB ECO EEK EGO EKE EMU EON
ERE ERR ETA EVE EWE FAB FAD FAX FED FEN FEY FEZ FIB FIE FOB FOE FOP FOR GAB GAD GAG GAL GEE GEL
GIG GIN GNU GOB GOD GOO GOT GYM HAD HAG HAH HAS HEP HER HEW HEX HEY HID HIE HIM HIS HMM HOB HOD
HOE HON HUH ICK IFS ILK IMP INS ION IRE IRK ITS JAG JAY JIB JIG JOT JUT KEG KEN KIN KIP KOI LAG
LAM LAT LAX LEA LED LEE LEI LIB LIT LOB LOP LOX LUG LUX LYE MAC MAR MAW MAX MAY MEH MET MEW MIC
MID MIL MOB MOD MOM MOO MOW MUM NAB NAH NAY NEE NEO NIB NIL NIP NIT NIX NOR NOT NTH NUB OAF ODE
OFT OHM OHS OOH OPT OUR OVA OWE PAP PAR PAT PAX PEC PEE PEP PER PHI PIC PIP PLY POI POL POM POW
POX PRO PRY PSI PUG PUS QUA RAH RAN RAP REF REM REP REV RID ROB ROE RUE RUT RYE SAC SAG SAT SAX
SEC SEX SHE SIC SIM SIR SIS SOD SOP SOT STY SUB SUE SUP TAD TAM TAO TAT TAU TED TEE THO THY TIC
TIL TIS TOG TOM TOO TOT TUN TUT TUX UGH UMP UPS VEG VEX VIA VIE VIM WAD WAN WAS WEE WIZ WOE WOK
WON WOO WOW WRY YAP YAW YAY YEA YEN YEP YEW YIN YIP YON YUK YUM YUP ZAG ZAP ZED ZEN ZIG ZIT

ABED ABET ABLY ABUT ACES ACHY ACME ACNE ACTS ADDS AFAR AGAR AGED AGES AHEM AHOY AIDS AILS AIMS
AIRS AIRY AJAR AKIN ALAS ALES ALLY ALMS ALOE ALPS ALTO ALUM AMEN AMID AMOK AMPS ANEW ANKH ANON
ANTE ANTI ANTS APED APES APEX APPS APSE AQUA ARCS ARES ARIA ARID ARMS ARTS ARTY ASHY ASKS ASPS
ATOP AUKS AURA AUTO AVER AVID AVOW AWED AWES AWLS AWRY AXED AXES AXIS AXON AYES BAAS BABE BADE
BAGS BALE BALK BALM BANE BANS BARB BARD BARS BASH BASK BASS BATE BATS BAWL BAYS BEAU BECK BEDS
BEEN BEEP BEES BEET BEGS BENT BERG BERM BETA BETS BEVY BIAS BIBS BIDE BIDS BIER BILE BILK BINS
BIOS BITS BLAB BLAH BLED BLEW BLIP BLOB BLOC BLOG BOAS BOBS BODE BODS BOGS BOLL BOLO BONK BONY
BOON BOOR BOOS BOPS BOTS BOUT BOWS BOXY BOYS BOZO BRAD BRAN BRAS BRAT BRAY BRED BRIG BRIO BROS
BUDS BUFF BUGS BULK BUMS BUNG BUNS BUNT BUOY BURG BURL BURP BURR BURS BUST BUTT BUYS BUZZ BYES
BYTE CABS CADS CALK CAME CAMS CANS CANT CAPS CARB CARP CARS CASK CATS CEDE CHAD CHAI CHAR CHEZ
CHIA CHIC CHIT CHOW CHUG CHUM CIAO CITE CLAD CLEF CLOD CLOP CLOT CLOY COAX COBS CODA CODS COED
COGS COHO COIF COKE COLA COMA COMP CONK CONS COOP COOS COOT COPS COSY COTS COUP COWL COWS CRAG
CRAM CRED CROC CRUD CRUX CUBS CUDS CUED CUES CULL CULT CUPS CURD CURS CURT CUSP CUTS CYAN CYST
CZAR DABS DACE DADO DADS DAFT DAIS DALE DAME DAMN DAMS DANK DARN DATA DAUB DAYS DAZE DEAN DEBS
DEEM DEFT DELI DELL DEMO DENS DEWS DEWY DHOW DIBS DIED DIES DIGS DIKE DILL DIMS DING DINS DIPS
DIRE DIRK DISC DISK DIVA DOCS DODO DOER DOES DOFF DOGS DOLE DOLT DONS DOOM DOPE DORK DORM DORY
DOST DOTE DOTH DOTS DOUR DOZE DOZY DRAB DRAM DRAT DRAY DREW DRUB DRUG DUAL DUBS DUCT DUDE DUDS
DUES DUFF DULY DUMB DUNG DUNK DUNS DUOS DUPE DYAD DYED DYER DYES EARL EARS EATS EAVE EBBS EDDY
EELS EGGS EGOS EKED EKES ELKS ELMS ELSE EMIR EMIT EMUS ENDS EONS ERAS ERRS ESPY ETCH EURO EVES
EWER EWES EXPO EYED EYES FADS FANS FARE FATS FAUN FAUX FAVE FAZE FEES FELL FEND FENS FEST FETA
FETE FEUD FIAT FIBS FIEF FIFE FIGS FINK FINS FIRS FITS FLAB FLAK FLAN FLAX FLAY FLED FLEE FLIT
FLOE FLOG FLUB FLUE FLUX FOAL FOBS FOCI FOES FOGS FOGY FOPS FORD FORE FOWL FOXY FRAT FRAY FRET
FUME FUNK FURL FURS GABS GADS GAFF GAGA GAGS GAIT GALA GALL GALS GAMY GAOL GAPE GAPS GARB GASH
GAVE GAWK GEEK GELD GELS GEMS GENE GENT GETS GHEE GIBE GIGS GILD GILL GILT GINS GIRD GIRT GIST
GLAM GLEN GLIA GLIB GLOB GLOP GLUT GNAT GNAW GNUS GOAD GOBS GODS GOER GOES GOOF GOON GOOP GOOS
GORE GORY GOSH GOTH GOUT GRAD GREY GROG GRUB GUMS GUNS GURU GUSH GUTS GUYS GYMS HACK HAFT HAGS
HAKE HALE HAMS HANK HARK HART HASH HASP HAST HATH HATS HAYS HECK HEED HEFT HEIR HELL HEMP HEMS
HENS HERS HEWN HICK HIED HILT HIND HIPS HISS HITS HIYA HOAX HOBO HOBS HOCK HODS HOED HOES HOGS
HONE HOPS HOVE HUBS HUED HUES HUGS HULA HULK HUMS HUNG HUNK HUSK HUTS HYPE IAMB IBEX IBIS ICED
ICES ICKY IFFY IMPS INFO INKS INKY INNS IONS IOTA IRES IRKS ISLE JABS JACK JAGS JAMB JAMS JAPE
JARS JAWS JAYS JEAN JEER JELL JERK JEST JETS JIBE JIBS JIGS JILT JINK JINX JIVE JOBS JOCK JOGS
JOSH JOTS JOWL JOYS JUDO JUGS JUTE JUTS KALE KART KEEL KEGS KENS KERB KERN KEYS KIDS KILL KILO
KINK KINS KIPS KITH KITS KOHL KOOK KUDU LABS LACY LADE LADS LAGS LAID LAIN LAIR LAME LAMS LANK
LAPS LARD LASH LASS LATH LATS LAUD LAVE LAWS LAYS LAZE LEAS LECH LEEK LEER LEES LEGS LENT LEST
LETS LEVY LEWD LIAR LIBS LICE LIDS LIED LIEN LIES LIEU LILT LIMN LIMO LIMY LING LINT LIPS LIRA
LISP LITE LOAM LOBE LOBS LOCH LOCI LOCO LODE LOGE LOGO LOGS LOIN LOLL LONE LOON LOOT LOPE LOPS
LORE LOTS LOUT LOWS LUAU LUBE LUGE LUGS LULL LUNA LUST LUTE LYNX LYRE MACE MACH MACS MAGE MAIM
MALT MAMA MAPS MARS MART MATH MATS MAUL MAWS MAXI MAYO MEAD MEDS MEGA MELD MEME MEOW MERE MESA
METE MEWL MEWS MICA MICS MIDI MIEN MIFF MIKE MINI MINK MINX MIRE MISO MISS MITE MITT MOBS MOCK
MODS MOLD MOLL MOLT MOMS MONO MOOR MOOS MOOT MOPE MOPS MORE MOSH MOTE MOUE MOWN MOWS MUCK MUDS
MUFF MUGS MULL MUMS MURK MUSE MUSH MUSK MUTT NAAN NABS NADA NAGS NAPE NAPS NARK NARY NAVE NAYS
NEAP NEON NERD NETS NIBS NICK NIGH NIPS NITE NITS NODE NODS NOEL NOIR NOOK NOPE NORM NOSH NOSY
NOUS NOVA NUBS NUDE NUKE NULL NUNS NUTS OAFS OAKS OARS OAST OATS OBIT OBOE ODDS ODES ODOR OGEE
OGLE OGRE OHMS OILS OILY OINK OKAY OKRA OLDS OLEO ONES ONTO ONUS ONYX OOPS OOZE OOZY OPAL OPTS
OPUS ORBS ORCA ORES ORZO OUCH OURS OUST OUTS OUZO OWED OWES OWLS OWNS OXEN PADS PALL PALS PANG
PANS PANT PAPA PAPS PARE PARS PATE PATS PAWL PAWS PAYS PEAL PEAS PEAT PECS PEEP PEES PEGS PEKE
PELT PENS PENT PEON PEPS PERM PERT PESO PETS PEWS PHEW PICA PICS PIED PIES PIGS PING PINS PIPS
PISH PITA PITH PITS PLEB PLIE PLOD PLOP PLOY POCK PODS POKY POLO POLS POLY POMP POMS POOH POOP
POPE POPS PORE POTS POUT PRAM PREP PREY PRIG PRIM PROD PROF PROM PROS PROW PUBS PUCK PUGS PUKE
PUNK PUNS PUNT PUNY PUPA PUPS PURL PURR PUTS PUTT PYRE QUAD QUAY QUID QUIP RACY RADS RAGS RAGU
RAMS RAND RANG RANT RAPS RAPT RASP RATS RAVE RAYS RAZE REAM REAP REAR REDO REDS REEK REFS REIN
REMS REND REPS REVS RHEA RIAL RIBS RICK RIDS RIFE RIFF RIFT RIGS RILE RILL RIME RIMS RIPS RITE
RITZ ROAN ROBS RODE RODS ROES ROIL ROMP ROOD ROOK ROPY ROTA ROTE ROTS ROUT ROUX ROVE ROWS RUBE
RUBS RUCK RUED RUES RUFF RUGS RUMP RUMS RUNE RUNS RUNT RUSE RUSK RUTS SACS SAGO SAGS SAKE SANS
SAPS SARI SASS SATE SAWN SAWS SAYS SCAB SCAM SCAT SCOW SCUD SCUM SEAR SEAS SECT SEEN SEEP SEER
SEES SEMI SERF SETS SEWN SEWS SEXY SHAD SHAH SHAM SHIM SHIV SHOD SHOO SHUN SIFT SILL SILO SILT
SIMS SINE SINS SIPS SIRE SIRS SITS SKEW SKIS SKIT SKOL SKUA SLAG SLAT SLAW SLAY SLEW SLIT SLOB
SLOE SLOG SLOP SLUM SLUR SMUG SMUT SNIP SNIT SNOB SNOT SNUB SOBS SODS SOMA SONS SOPS SOTS SOUK
SOWN SOWS SOYA SPAM SPAR SPAS SPAT SPAY SPEC SPED SPEW SPIT SPIV SPRY SPUD STAB STAG STAT STET
STOA STOW STUB STUD STUN STYE SUBS SUCK SUDS SUED SUES SUET SULK SUMO SUMP SUMS SUNS SUPS SUSS
SWAB SWAG SWAT SWIG SWOT SWUM SYNC TABS TACK TACT TADS TAGS TALC TAMP TAMS TANG TANS TAPS TARE
TARN TARO TARP TARS TATS TAUT TEAK TEAL TEAS TEAT TECH TEDS TEEM TEEN TEES TEMP TEND TENS TERN
THEE THOU THRU THUD THUG THUS TICS TIED TIER TIES TIFF TILL TINE TING TINS TINT TIPI TIPS TOED
TOES TOFF TOFU TOGA TOGS TOIL TOKE TOME TOMS TONG TONS TONY TOON TOOT TOPS TORC TORT TOTE TOTS
TOUT TOWS TOYS TRAM TREY TRIG TROD TROY TSAR TUBS TUFT TUGS TUNS TUSH TUTS TUTU TWAS TWEE TWIT
TWOS TYKE TYPO TYRE TYRO TZAR UBER ULNA UNTO UREA URIC URNS USED USES VALE VAMP VANE VANS VAPE
VATS VEAL VEER VELD VEND VETS VIAL VIBE VICE VIED VIES VILE VINO VIOL VISA VISE VIVA VOLE VOWS
WADS WAFT WAGS WAIF WALE WANE WARE WARS WART WARY WATT WAXY WAYS WEAL WEAN WEBS WEDS WEFT WEIR
WELT WEND WERE WETS WHAM WHEE WHET WHEW WHEY WHIR WHIT WHIZ WHOA WHOM WHOP WHYS WIGS WILE WILT
WILY WIMP WINO WINS WIRY WISP WITS WIVE WOES WOKS WOLD WOMB WONK WONT WOOF WOOS WOVE WOWS WRIT
WUSS YAKS YAMS YANK YAPS YAWL YAWS YEAH YEAS YELP YENS YEPS YETI YEWS YIPS YOGI YOKE YORE YOWL
YOYO YUCK YULE YURT ZANY ZAPS ZEAL ZEDS ZETA ZING ZIPS ZITI ZITS ZOOS

ABACK ABASE ABASH ABATE ABBEY ABBOT ABETS ABHOR ABIDE ABLER ABODE ABORT ABUSE ABUTS ABUZZ ABYSS
ACHED ACHES ACIDS ACRES ACRID ACTED ACUTE ADAGE ADDED ADDER ADDLE ADEPT ADIEU ADIOS ADMIN ADOBE
ADORN AFFIX AFIRE AFOOT AFOUL AGAPE AGARS AGATE AGAVE AGING AGLOW AGONY AIDED AIDER AIDES AILED
AIMED AIOLI AIRED ALDER ALGAE ALGAL ALIAS ALIBI ALIGN ALLAY ALLOT ALOES ALOFT ALOHA ALOOF ALPHA
ALTOS ALUMS AMASS AMEND AMIGO AMINO AMISS AMITY AMONG AMOUR AMPLY ANGST ANIME ANION ANISE ANNEX
ANNUL ANODE ANTED ANTES ANTIC ANTSY AORTA APACE APHID APING APNEA APSES APTLY ARBOR ARCED ARDOR
AREAS ARGON ARGOT ARIAS ARMED AROSE ARRAY ARSON ARTSY ASCOT ASHEN ASHES ASKED ASKEW ASPEN ASPIC
ASSAY ASSET ASTER ASTIR ATILT ATOLL ATOMS ATONE ATRIA AUDIT AUGER AUGHT AUGUR AUNTS AUNTY AURAE
AURAL AURAS AUTOS AVAIL AVANT AVERS AVERT AVIAN AVOWS AWAIT AWASH AWOKE AXIAL AXING AXIOM AXLES
AXONS AZURE BABEL BABES BACKS BADDY BADLY BAGGY BAILS BAITS BAKED BAKES BALDY BALED BALER BALES
BALKS BALKY BALLS BALMS BALMY BALSA BANAL BANDS BANDY BANES BANGS BANKS BARBS BARDS BARED BARER
BARES BARKS BARNS BARON BASAL BASED BASER BASES BASIS BASKS BASTE BATED BATES BATHS BATIK BATTY
BAWDY BAWLS BAYED BAYOU BEADS BEADY BEAKS BEAMS BEANS BEARS BEATS BEAUS BEAUT BEBOP BECKS BEECH
BEEFS BEEFY BEEPS BEERS BEETS BEFIT BEFOG BEGAN BEGAT BEGET BEGUN BEIGE BELAY BELCH BELIE BELLE
BELLS BELTS BENDS BENDY BENTO BERET BERGS BERMS BERTH BERYL BESET BESOT BESTS BETAS BETEL BEVEL
BEZEL BIBLE BICEP BIDDY BIDED BIDES BIDET BIERS BIGHT BIGOT BIJOU BIKED BIKER BIKES BILGE BILKS
BILLS BILLY BINDS BINGE BINGO BIOME BIPED BIRDS BITER BITES BITSY BITTY BLABS BLARE BLASE BLEAT
BLEED BLEEP BLEST BLING BLIPS BLITZ BLOAT BLOBS BLOCS BLOGS BLOKE BLOND BLOOP BLOTS BLOWN BLOWS
BLUER BLUES BLURB BLURS BLURT BOARS BOATS BOBBY BOCCE BODED BODES BOGEY BOGGY BOGIE BOGUS BOILS
BOING BOLLS BOLOS BOLTS BOLUS BOMBS BONDS BONED BONES BONEY BONGO BONKS BONNY BOOED BOOKS BOOMS
BOONS BOORS BOOTS BOOTY BOOZE BOOZY BORAX BORED BORER BORES BORNE BORON BOSOM BOSON BOSSY BOSUN
BOTCH BOUGH BOULE BOUTS BOWED BOWEL BOWER BOWLS BOXED BOXES BRACT BRADS BRAGS BRANS BRASH BRATS
BRAVO BRAWL BRAWN BRAYS BRAZE BREAM BREWS BRIAR BRIBE BRIER BRIGS BRIMS BRINE BRINY BROIL BROOD
BROWS BRUNT BRUTE BUCKS BUFFS BUGGY BULBS BULGE BULKS BULLS BULLY BUMPS BUMPY BUNGS BUNKS BUNTS
BUOYS BURGS BURLS BURLY BURNS BURPS BURRO BURRS BUSBY BUSED BUSES BUSHY BUSTS BUSTY BUTCH BUTTE
BUTTS BUXOM BYLAW BYTES BYWAY CABAL CABBY CACAO CACHE CACTI CADDY CADET CADGE CADRE CAFES CAGED
CAGES CAGEY CAIRN CAKED CAKES CALKS CALLS CALMS CALVE CALYX CAMEO CAMPS CAMPY CANED CANES CANNY
CANON CANTO CANTS CAPED CAPER CAPES CAPON CARAT CARBS CARDS CARED CARER CARES CARET CAROB CAROM
CARPS CARTS CASED CASES CASKS CASTE CASTS CATER CATTY CAULK CAVED CAVES CAVIL CAWED CEASE CEDED
CEDES CELEB CELLS CENTS CHADS CHAFE CHAFF CHAPS CHARD CHARS CHARY CHASM CHATS CHEEP CHEFS CHEMO
CHERT CHEWS CHEWY CHIDE CHIMP CHINA CHINE CHINO CHINS CHIPS CHITS CHIVE CHOCK CHOKE CHOMP CHOPS
CHOSE CHOWS CHUCK CHUFF CHUGS CHUMP CHUMS CHUTE CILIA CINCH CIRCA CITED CITES CIVET CLACK CLAMS
CLANK CLANS CLAPS CLAWS CLAYS CLEAT CLEFS CLEFT CLIME CLINK CLIPS CLODS CLOGS CLOMP CLOPS CLOTS
CLOUT CLOYS CLUBS CLUCK CLUED CLUES CLUNG CLUNK COALS COATI COATS COCKY CODAS CODED CODER CODES
CODEX COHOS COIFS COILS COINS COKES COLAS COLDS COLIC COLON COLTS COMAS COMBO COMBS COMER COMES
COMFY COMPS CONCH CONDO CONED CONES CONGA CONIC CONKS COOED COOKS COOLS COOPS COOTS COPED COPES
COPSE CORDS CORED CORER CORES CORGI CORKS CORKY CORNS CORNY CORPS COSTS COUPE COUPS COVEN COVES
COVET COVEY COWED COWER COWLS COYLY CRABS CRAGS CRAMS CRASS CRAZE CREDO CREED CREEL CREME CREPE
CREPT CRESS CREWS CRIBS CRICK CRIED CRIER CRIES CRIMP CROCK CROCS CROFT CRONE CRONY CROON CROPS
CROUP CROWS CRUDS CRUET CRYPT CUBBY CUBED CUBES CUBIC CUBIT CUFFS CULLS CULTS CUMIN CUPID CURBS
CURDS CURED CURER CURES CURIA CURIE CURIO CURLS CURVY CUSHY CUSPS CUTER CUTIE CUTUP CYBER CYNIC
CYSTS CZARS DACES DADDY DADOS DALES DALLY DAMES DAMNS DAMPS DANDY DARED DARES DARNS DARTS DATED
DATER DATES DATUM DAUBS DAUNT DAWNS DAZED DAZES DEALS DEALT DEANS DEARS DEATH DEBAR DEBIT DEBTS
DEBUG DEBUT DECAF DECAL DECKS DECRY DEEDS DEEMS DEEPS DEFER DEFOG DEIFY DEIGN DEISM DEIST DEITY
DELIS DELLS DELVE DEMON DEMOS DEMUR DENIM DENTS DERBY DESKS DETER DETOX DEUCE DEVIL DHOWS DIALS
DICED DICER DICES DICEY DICTA DIDST DIETS DIKES DILLS DILLY DIMES DIMLY DINAR DINED DINES DINGO
DINGS DINGY DINKY DIODE DIPPY DIRER DIRGE DIRKS DISCS DISHY DISKS DITTO DITTY DITZY DIVAN DIVAS
DIVED DIVES DIVOT DIVVY DOCKS DODGY DODOS DOERS DOFFS DOGGY DOGMA DOILY DOING DOLED DOLES DOLLS
DOLLY DOLOR DOLTS DOMED DOMES DONUT DOOMS DOORS DOOZY DOPED DOPES DOPEY DORKS DORKY DORMS DOSED
DOSES DOTED DOTES DOTTY DOULA DOUSE DOVES DOWDY DOWEL DOWER DOWNS DOWNY DOWRY DOWSE DOYEN DOZED
DOZER DOZES DRABS DRAGS DRAKE DRAMS DRATS DRAWL DRAWS DRAYS DREAR DREGS DRIER DRIES DRILY DRIPS
DROID DROLL DROOL DROPS DROSS DRUBS DRUGS DRUID DRUMS DRUNK DRUPE DRYAD DRYLY DUCAL DUCAT DUCHY
DUCKS DUCKY DUCTS DUDES DUELS DUETS DUFFS DUKES DULLS DULLY DUMMY DUMPS DUMPY DUNCE DUNES DUNKS
DUPED DUPES DUPLE DUSKY DUSTS DUTCH DUVET DWEEB DWELT DYERS DYING EARED EARLS EARNS EASED EASES
EATER EAVES EBBED EBONY EBOOK ECLAT EDEMA EDGED EDGER EDGES EDICT EDIFY EDITS EDUCE EERIE EGGED
EGRET EIDER EJECT EKING ELAND ELATE ELEGY ELFIN ELIDE ELOPE ELUDE ELUTE ELVEN ELVES EMBED EMCEE
EMEND EMERY EMIRS EMITS EMOJI EMOTE ENACT ENDED ENDOW ENDUE ENEMA ENNUI ENROL ENSUE ENVOY EPICS
EPOCH EPOXY ERECT ERGOT ERODE ERRED ESTER ETHER ETHIC ETHOS ETHYL ETUDE EUROS EVADE EVENS EVERT
EVICT EVILS EVOKE EWERS EXALT EXAMS EXCEL EXERT EXITS EXPAT EXPEL EXPOS EXTOL EXUDE EXULT EYING
EYRIE FACED FACES FACET FACTS FADED FADER FADES FAERY FAILS FAIRS FAKED FAKER FAKES FAKIR FALLS
FAMED FANGS FARAD FARCE FARED FARES FARMS FASTS FATAL FATED FATES FATTY FATWA FAUNA FAUNS FAVES
FAWNS FAXED FAXES FAZED FAZES FEARS FEATS FECAL FECES FEEDS FEELS FEIGN FEINT FELLA FELLS FELON
FELTS FEMME FEMUR FENDS FERAL FERNS FERNY FESTS FETAL FETED FETES FETID FETUS FEUDS FEWER FIATS
FIBRE FICUS FIEFS FIEND FIFES FILCH FILED FILER FILES FILET FILLS FILLY FILMS FILMY FILTH FINDS
FINED FINER FINES FINIS FINKS FIORD FIRED FIRES FIRMS FIRTH FISHY FISTS FIVER FIVES FIXED FIXER
FIXES FIZZY FJORD FLACK FLAGS FLAIL FLAKY FLANK FLANS FLAPS FLATS FLAWS FLAYS FLEAS FLECK FLEES
FLIER FLIES FLIPS FLIRT FLITS FLOES FLOGS FLOPS FLORA FLOSS FLOUT FLOWN FLOWS FLUBS FLUES FLUFF
FLUKE FLUKY FLUME FLUNG FLUNK FLYBY FLYER FOALS FOAMS FOAMY FOCAL FOGEY FOILS FOIST FOLDS FOLIO
FOLKS FOLLY FONTS FOODS FOOLS FORAY FORDS FORES FORGO FORKS FORMS FORTE FORTH FORTS FOULS FOUNT
FOURS FOWLS FOXED FOXES FOYER FRAIL FRANC FRATS FRAYS FREAK FREED FREER FREES FRETS FRIAR FRIER
FRIES FRISK FRITZ FRIZZ FROCK FROGS FROND FROTH FRUMP FRYER FUELS FUGUE FUMED FUMES FUNDS FUNGI
FUNKS FUNKY FURLS FUROR FURZE FUSED FUSES FUSTY FUTON GABBY GABLE GAFFE GAFFS GAILY GAINS GAITS
GALAS GALES GALLS GAMED GAMER GAMES GAMEY GAMIN GAMMA GAMUT GANGS GAOLS GAPED GAPES GARBS GASES
GASPS GASSY GATED GATES GATOR GAUDY GAUNT GAUZE GAUZY GAVEL GAWKS GAWKY GAYER GAYLY GAZED GAZER
GAZES GEARS GEEKS GEEKY GELDS GELID GENES GENII GENRE GENTS GENUS GEODE GERMS GETUP GHOUL GIBED
GIBES GIDDY GIFTS GILDS GILLS GILTS GIMME GIRDS GIRLS GIRLY GIRTH GISMO GISTS GIVER GIVES GIZMO
GLACE GLAMS GLEAN GLEBE GLENS GLITZ GLOAT GLOBS GLOOP GLOPS GLOWS GLUED GLUES GLUEY GLUON GLUTE
GLUTS GLYPH GNARL GNASH GNATS GNAWS GOADS GOALS GOATS GODLY GOERS GOFER GOLDS GOLEM GOLLY GONAD
GONER GONGS GONNA GONZO GOODS GOODY GOOEY GOOFS GOOFY GOONS GOOPY GORED GORES GORSE GOTHS GOTTA
GOUDA GOUGE GOURD GOUTY GOWNS GRABS GRADS GRAFT GRAIL GRAMS GRAYS GREBE GREYS GRIDS GRIFT GRIMY
GRINS GRIPE GRIPS GRIST GRITS GROAT GROGS GROIN GROPE GROSS GROUT GROWS GRUBS GRUEL GRUFF GRUMP
GUANO GUAVA GUILE GUISE GULAG GULCH GULFS GULLS GULLY GULPS GUMBO GUMMY GUNKY GUNNY GUPPY GURUS
GUSHY GUSTO GUSTS GUSTY GUTSY GYROS HACKS HADST HAFTS HAIKU HAILS HAIRS HAKES HALAL HALED HALLO
HALLS HALOS HALTS HALVE HAMMY HANDS HANGS HANKS HANKY HAPLY HARED HAREM HARES HARKS HARMS HARPS
HARPY HARRY HARTS HASPS HATED HATER HATES HAULS HAUTE HAVOC HAWKS HAZED HAZES HEADS HEADY HEALS
HEAPS HEARD HEARS HEATH HEATS HEAVE HEEDS HEELS HEFTS HEFTY HEIRS HEIST HELIX HELLS HELMS HELPS
HEMPS HENCE HENNA HERBS HERDS HERTZ HEWED HEWER HEXED HEXES HICKS HIDER HIDES HIGHS HIJAB HIKED
HIKER HIKES HILLS HILLY HILTS HINDS HINNY HINTS HIPPY HIRED HIRER HIRES HISSY HIVED HIVES HOAGY
HOARY HOBOS HOCKS HOCUS HOGAN HOKEY HOKUM HOLDS HOLED HOLES HOLEY HOMED HOMER HOMES HOMEY HOMIE
HONED HONES HONKS HOOCH HOODS HOOEY HOOFS HOOKS HOOKY HOOPS HOOTS HOPED HOPES HORDE HORNS HORSY
HOSED HOSES HOSTA HOSTS HOTLY HOURS HOVEL HOWDY HOWLS HUBBY HUFFY HUGER HULAS HULKS HULKY HULLO
HULLS HUMPH HUMPS HUMUS HUNKS HUNKY HUNTS HURLS HURTS HUSKS HYDRA HYDRO HYING HYMNS HYPED HYPER
HYPES ICIER ICILY ICONS IDEAS IDIOM IDLED IDLER IDLES IDOLS IDYLL ILEUM ILIAC IMAGO IMAMS IMBED
IMBUE IMPEL INANE INAPT INBOX INCUR INDIE INEPT INERT INFER INFIX INFRA INGOT INKED INLAY INSET
INTER INTRO INURE IODIC IONIC IOTAS IRATE IRKED IRONS ISLES ISLET ITCHY ITEMS IVIED IVIES JACKS
JADED JADES JAILS JAMBS JAMMY JAPES JAUNT JAWED JAZZY JEEPS JEERS JELLS JERKS JERKY JESTS JETTY
JIBED JIBES JIFFY JIHAD JILTS JIMMY JINKS JIVED JIVES JOCKS JOINS JOIST JOKED JOKES JOKEY JOLTS
JOULE JOUST JOWLS JOWLY JULEP JUMPS JUMPY JUNCO JUNKS JUNKY JUNTA JUROR KABOB KALES KANJI KAPOK
KAPPA KAPUT KARAT KARMA KAZOO KEBAB KEELS KEENS KEEPS KEFIR KERBS KERNS KETCH KEYED KHAKI KICKS
KICKY KIDDO KIDDY KILLS KILNS KILOS KILTS KINDA KINDS KINGS KINKS KINKY KIOSK KITED KITES KITTY
KIWIS KLUTZ KNAVE KNEED KNEES KNELL KNELT KNISH KNITS KNOBS KNOLL KNOTS KNOWS KOOKS KOOKY KORMA
KRAAL KRAFT KRAUT KRILL KRONA KRONE KUDOS KUDZU LACED LACES LACKS LADED LADEN LAGER LAIRD LAIRS
LAITY LAKES LAMBS LAMED LAMER LAMES LAMPS LANAI LANDS LANES LANKY LAPEL LAPIS LARCH LARDS LARGO
LARKS LARVA LASSO LASTS LATEX LATHE LATHS LATKE LATTE LAUDS LAVED LAVES LAWNS LAXER LAXLY LAYUP
LAZED LAZES LEACH LEADS LEAFS LEAKS LEAKY LEANS LEANT LEAPS LEAPT LEECH LEEKS LEERS LEERY LEFTS
LEFTY LEGGY LEGIT LEMMA LENDS LENTO LEPER LETUP LEVEE LEXIS LIANA LIARS LIBEL LIBRA LICIT LICKS
LIEGE LIENS LIFER LIFTS LIKED LIKEN LIKES LILTS LIMBO LIMBS LIMED LIMES LIMEY LIMNS LIMOS LIMPS
LINED LINER LINES LINGO LINKS LIONS LIPID LIRAS LISLE LISPS LISTS LITER LITHE LITRE LIVED LIVEN
LIVES LIVID LOADS LOAFS LOAMS LOAMY LOANS LOATH LOBAR LOBED LOBES LOCKS LOCUS LODEN LODES LOESS
LOFTS LOGES LOGIN LOGON LOGOS LOINS LOLLS LOLLY LONER LONGS LOOKS LOOMS LOONS LOONY LOOPS LOOPY
LOOTS LOPED LOPES LORDS LORDY LORIS LOSER LOSES LOTTO LOUSE LOUSY LOUTS LOVED LOVER LOVES LOWED
LOWLY LUBES LUCID LUCRE LUGES LULLS LUMEN LUMPS LUNGE LUNGS LUPIN LUPUS LURCH LURED LURES LURID
LURKS LUSTS LUSTY LUTES LYING LYMPH LYRES MACAW MACES MACHO MACRO MADAM MADLY MAFIA MAGES MAGMA
MAIDS MAILS MAIMS MAINS MAIZE MAKES MALES MALLS MALTS MAMAS MAMBA MAMBO MAMMA MANED MANES MANGA
MANGE MANGY MANIA MANIC MANLY MANNA MANSE MANTA MARES MARKS MARTS MASKS MASSE MASTS MATED MATER
MATES MATEY MATHS MATTE MATZO MAULS MAUVE MAVEN MAXED MAXIM MAZES MEADS MEALS MEALY MEANS MEANT
MEANY MEATS MEATY MECCA MEDIC MEETS MELDS MELEE MELTS MEMES MEMOS MENDS MENUS MEOWS MERES MESAS
METED METES METRE METRO MEWED MEWLS MEZZO MICRO MIDGE MIDST MIENS MIFFS MIKES MILES MILKS MILKY
MILLS MIMED MIMES MINDS MINED MINES MINIM MINIS MINKS MINTS MINTY MIRED MIRES MISER MISSY MISTS
MITER MITES MITRE MITTS MIXED MIXES MIXUP MOANS MOATS MOCHA MOCKS MODAL MODEM MODES MOGUL MOIRE
MOLAR MOLDS MOLDY MOLES MOLLS MOLLY MOLTS MOMMA MOMMY MONKS MOOCH MOODS MOODY MOOED MOONS MOORS
MOOTS MOPED MOPES MOPEY MORAY MOREL MORPH MOSEY MOTES MOTET MOTHS MOTIF MOUES MOULD MOULT MOUSY
MOVED MOVER MOVES MOWED MOWER MOXIE MUCKS MUCKY MUCUS MUFFS MUFTI MUGGY MULCH MULES MULLS MUMMY
MUNCH MUSED MUSES MUSHY MUSKS MUSKY MUSTY MUTED MUTER MUTES MUTTS MYRRH MYTHS NABOB NACHO NACRE
NADIR NAIAD NAILS NAKED NAMED NAMES NANNY NAPES NAPPY NARKS NASAL NATAL NATTY NAVEL NAVES NEARS
NEATH NECKS NEEDS NEEDY NEIGH NEONS NERDS NERDY NERVY NESTS NEWEL NEWER NEWLY NEWSY NEWTS NEXUS
NICER NICHE NICKS NIFTY NIMBI NINES NINNY NIPPY NITER NITRO NIXED NOBLY NODAL NODES NOELS NOHOW
NOMAD NONCE NOOKS NOOSE NORMS NOSED NOSES NOSEY NOTED NOTES NOUNS NOVAS NUBBY NUDES NUKED NUKES
NULLS NUMBS NUTTY NYMPH OAKEN OAKUM OARED OASTS OATEN OATHS OBESE OBEYS OBOES OCHER OCHRE OCTAL
OCTET ODDER ODDLY ODIUM ODORS ODOUR OFFAL OGEES OGLED OGLER OGLES OGRES OILED OILER OINKS OKAPI
OKAYS OKRAS OLDEN OLDER OLDIE OMBRE OMEGA OMENS OMITS OOMPH OOZED OOZES OPALS OPENS OPINE OPIUM
OPTED OPTIC ORALS ORATE ORCAS ORIEL OSIER OUTDO OUTED OUTGO OUTRE OUTRO OVALS OVARY OVATE OVENS
OVERS OVERT OVINE OVOID OVULE OWING OWLET OWNED OXBOW PACED PACER PACES PACKS PACTS PADDY PADRE
PAEAN PAGAN PAGED PAGER PAGES PAILS PAINS PAIRS PALED PALER PALES PALLS PALMS PALSY PAMPA PANED
PANES PANGS PANSY PANTS PANTY PAPAL PAPAS PARED PARER PARES PARKA PARKS PARRY PARSE PARTS PASSE
PASTY PATEN PATES PATHS PATSY PATTY PAVED PAVER PAVES PAWED PAWLS PAWNS PAYED PAYEE PAYER PEAKS
PEAKY PEALS PEARS PEATS PEATY PECKS PEEKS PEELS PEEPS PEERS PEEVE PEKES PELTS PENAL PENCE PENNE
PEONS PEONY PEPPY PERKS PERKY PERMS PESKY PESOS PESTO PESTS PETIT PETTY PHAGE PHIAL PHLOX PHONY
PICAS PICKS PICKY PIERS PIETY PIGGY PIKER PIKES PILAF PILAU PILED PILES PILLS PINED PINES PINEY
PINGS PINKS PINKY PINOT PINTO PINTS PINUP PIOUS PIPED PIPER PIPES PIPIT PIQUE PISTE PITAS PITHS
PITHY PITON PIXIE PLAIT PLANS PLASM PLAYS PLEAS PLEBE PLEBS PLIED PLIER PLIES PLINK PLODS PLONK
PLOPS PLOTS PLOWS PLOYS PLUGS PLUMS PLUNK POCKS POEMS POESY POETS POKED POKES POKEY POLED POLES
POLIO POLLS POLOS POLYP PONDS POOCH POOLS POOPS POPES POPUP PORED PORES PORKY PORTS POSED POSER
POSES POSIT POSSE POSTS POTTY POURS POUTS POUTY PRAMS PRATE PRAYS PREEN PREPS PREYS PRICY PRIED
PRIES PRIGS PRIMO PRIMP PRISE PRIVY PRODS PROFS PROMO PROMS PRONG PROPS PROWS PRUDE PSALM PSHAW
PSYCH PUCKS PUDGY PUFFS PUFFY PUKES PULLS PULPS PULPY PUMAS PUMPS PUNKS PUNKY PUNNY PUNTS PUPAE
PUPAL PUREE PURER PURGE PURLS PURRS PUSHY PUTTS PUTTY PYLON PYRES QUADS QUAFF QUALM QUARK QUART
QUASH QUASI QUAYS QUELL QUERN QUIDS QUIFF QUINT QUIPS QUIRE QUITS QUOIT QUOTH RABBI RABID RACED
RACER RACES RACKS RADII RADIX RADON RAFTS RAGED RAGES RAIDS RAILS RAINS RAJAH RAKED RAKES RAMEN
RAMPS RANDS RANDY RANGY RANKS RANTS RARER RASPS RASPY RATED RATER RATES RATTY RAVED RAVEL RAVER
RAVES RAWER RAWLY RAYON RAZED RAZES READS REAMS REAPS REARM REARS REBAR REBID REBUS REBUT REBUY
RECAP RECON RECTO RECUR RECUT REDID REDOS REDUX REEDS REEDY REEFS REEKS REELS REEVE REFIT REFRY
REGAL REHAB REIFY REINS REJIG RELET RELIT REMAP REMIT REMIX RENAL RENDS RENTS REPEL REPOT RERAN
RERUN RESAT RESAW RESET RESEW RESIN RESIT RESTS RETAG RETCH RETIE RETRO RETRY REUSE REVEL REVUE
REWED RHEUM RICED RICER RICIN RICKS RIDES RIFER RIFFS RIFTS RIGOR RILED RILES RILLS RIMED RIMES
RINDS RINGS RINKS RIOTS RIPER RISEN RISER RISES RISKS RITES RITZY RIVEN RIVET RIYAL ROACH ROADS
ROAMS ROANS ROARS ROBED ROBES ROCKS ROGER ROILS ROLES ROLLS ROMAN ROMPS RONDO ROODS ROOFS ROOKS
ROOMS ROOTS ROPED ROPER ROPES ROSES ROSIN ROTAS ROTES ROTOR ROUGE ROUSE ROUST ROUTS ROVED ROVES
ROWAN ROWDY ROWED ROWEL ROWER RUBLE RUCKS RUDDY RUDER RUFFS RUING RUINS RULED RULES RUMBA RUMMY
RUMPS RUNES RUNGS RUNIC RUNNY RUNTS RUNTY RUNUP RUPEE RUSES RUSTS RUTTY SABER SABLE SABOT SABRA
SABRE SACKS SAFER SAFES SAGAS SAGER SAGES SAGGY SAHIB SAILS SALES SALLY SALTS SALVE SALVO SAMBA
SANDS SANER SAPPY SARAN SARGE SARIS SASSY SATAY SATED SATES SATYR SAUCY SAUTE SAVED SAVER SAVES
SAVOR SAVOY SAVVY SAWED SAXES SCABS SCALD SCALY SCAMP SCAMS SCANS SCANT SCAPE SCARE SCARP SCARS
SCATS SCAUP SCHWA SCION SCOOT SCOUR SCOWS SCRAM SCREE SCRIM SCRIP SCROD SCRUM SCUBA SCUDS SCUFF
SCULL SCUMS SCURF SEALS SEAMS SEARS SEATS SECTS SEDAN SEDGE SEDUM SEEDS SEEDY SEEKS SEEMS SEEPS
SEERS SEGUE SEINE SELLS SEMIS SENDS SENNA SEPAL SEPIA SEPOY SERFS SERGE SERIF SERUM SERVO SETUP
SEVER SEWED SEWER SEXED SEXES SHADS SHAHS SHALE SHALT SHAMS SHANK SHARD SHEAF SHEAR SHEDS SHEEN
SHEIK SHERD SHIED SHIER SHIES SHILL SHIMS SHINS SHIPS SHIRE SHIRK SHIRR SHIVS SHLEP SHOAL SHOED
SHOES SHOOS SHOPS SHORN SHOTS SHOWS SHOWY SHRED SHREW SHUCK SHUNS SHUNT SHUSH SHUTS SHYER SHYLY
SIBYL SIDED SIDES SIDLE SIFTS SIGHS SIGIL SIGMA SIGNS SILKS SILLS SILOS SILTS SILTY SINES SINEW
SINGE SINGS SINKS SINUS SIRED SIRES SISAL SISSY SITAR SITED SITES SITUP SIXES SIZED SIZER SIZES
SKEET SKEIN SKEWS SKIDS SKIED SKIER SKIES SKIFF SKIMP SKIMS SKINK SKINS SKINT SKIPS SKIRL SKITS
SKIVE SKORT SKUAS SKULK SLABS SLAGS SLAIN SLAKE SLAMS SLANG SLAPS SLASH SLATS SLAWS SLAYS SLEDS
SLEWS SLIER SLILY SLIMS SLIMY SLINK SLIPS SLITS SLOBS SLOES SLOGS SLOOP SLOPS SLOSH SLOTS SLOWS
SLUGS SLUMS SLUNG SLUNK SLURP SLURS SLYER SLYLY SMELT SMITE SMITH SMOCK SMOTE SMUTS SNAFU SNAGS
SNAKY SNAPS SNEER SNICK SNIDE SNIPE SNIPS SNITS SNOBS SNOOD SNOOK SNOOP SNOOT SNOTS SNOWS SNUBS
SNUCK SNUFF SOAKS SOAPS SOARS SOBER SOCKS SODAS SOFAS SOFTY SOILS SOLED SOLES SOLOS SONAR SONGS
SONNY SOOTH SOOTY SOPPY SORER SORES SORTA SORTS SOUGH SOUKS SOULS SOUPS SOUPY SOURS SOUSE SOWED
SOWER SPACY SPAKE SPAMS SPANK SPANS SPARS SPASM SPATE SPATS SPAWN SPAYS SPECS SPELT SPEWS SPIED
SPIEL SPIES SPIFF SPIKY SPILT SPINS SPINY SPITS SPIVS SPLAY SPOOF SPOOK SPOOL SPOOR SPORE SPOTS
SPRAT SPREE SPRUE SPUDS SPUME SPURN SPURS SPURT SQUAB SQUIB STABS STAGS STAGY STAID STANK STAPH
STARS STATS STAVE STAYS STEAD STEED STEIN STELA STELE STEMS STENT STEPS STEWS STILE STILT STINT
STIRS STOAT STOIC STOKE STOMA STOPE STOPS STOUP STOWS STREP STREW STRIA STROP STUBS STUDS STUNK
STUNS STUPA STYES STYLI SUAVE SUCKS SUDSY SUEDE SUING SUITS SULFA SULKS SULKY SULLY SUMAC SUMPS
SUNUP SURER SURFS SURLY SUTRA SWABS SWAGE SWAGS SWAIN SWALE SWAMI SWANK SWANS SWAPS SWARD SWART
SWASH SWATH SWATS SWAYS SWEDE SWIGS SWILL SWIMS SWINE SWISH SWOON SWORE SWORN SWOTS SWUNG SYLPH
SYNCH SYNCS SYNOD SYNTH TABBY TABOO TABOR TACET TACIT TACKS TACKY TACOS TAFFY TAIGA TAILS TAINT
TAKER TAKES TALCS TALES TALKS TALKY TALUS TAMED TAMER TAMES TAMPS TANGS TANKS TANSY TAPAS TAPED
TAPES TAPIR TARDY TARED TARES TARNS TAROS TAROT TARPS TARRY TARSI TARTS TASER TASKS TATER TATTY
TAUNT TAUPE TAWNY TAXED TAXER TAXES TAXIS TEAKS TEALS TEAMS TEARS TEARY TEATS TECHY TEDDY TEEMS
TEENS TEENY TELEX TELLS TELLY TEMPI TEMPS TENDS TENET TENON TENTS TEPEE TEPID TERMS TERNS TERRA
TERRY TERSE TESTS TESTY TETRA TEXTS THANE THAWS THETA THINE THINS THONG THROB THROE THRUM THUDS
THUGS THUNK TIBIA TICKS TIDED TIDES TIERS TIFFS TILDE TILED TILER TILES TILLS TILTH TILTS TIMED
TIMES TINES TINGE TINGS TINNY TINTS TIPIS TIPSY TIRES TITAN TITER TITHE TITRE TIZZY TOADS TOADY
TODDY TOFFS TOGAS TOILE TOILS TOKES TOLLS TOMBS TOMES TONAL TONED TONER TONES TONGS TONNE TOOLS
TOOTS TOPER TOQUE TORSO TORTE TORTS TORUS TOTED TOTEM TOTES TOURS TOUTS TOWED TOWNS TOXIN TOYED
TRACT TRAMS TRANS TRAPS TRAWL TRAYS TREED TREES TREKS TRESS TREYS TRIAD TRICE TRIER TRIES TRIKE
TRILL TRIMS TRINE TRIOS TRIPE TRIPS TRITE TROMP TROPE TROTH TROTS TROVE TRUED TRUER TRUMP TRUSS
TRYST TSARS TUBAL TUBAS TUBBY TUBED TUBER TUBES TUCKS TUFTS TULLE TUMMY TUMOR TUNAS TUNED TUNES
TUNNY TURBO TURFS TURFY TURNS TUSKS TUTEE TUTTI TUTUS TUXES TWAIN TWEEN TWEET TWERP TWIGS TWILL
TWINS TWITS TWIXT TYING TYKES TYPED TYPES TYPOS TYRES TYROS UDDER ULCER ULNAR UMAMI UMBEL UMBER
UMBRA UNARM UNBAR UNBOX UNCAP UNCUT UNDID UNDUE UNFED UNFIX UNIFY UNITS UNLIT UNMAN UNMET UNPIN
UNSAY UNSEE UNSET UNWED UNZIP UPEND UPPED URGED URGES URINE USERS USING USURP USURY UTERI UVULA
VAGUS VALES VALET VALOR VAMPS VANED VANES VAPED VAPES VAPID VASES VAUNT VEERS VEGAN VEILS VEINS
VEINY VELAR VELDS VELDT VELUM VENAL VENDS VENTS VERBS VERSO VERVE VESTS VETCH VEXED VEXES VIALS
VIAND VIBES VICAR VICES VIEWS VIGIL VILER VINED VINES VIOLS VIREO VISAS VISES VITAE VITRO VIXEN
VIZOR VODKA VOGUE VOIDS VOILA VOILE VOLES VOLTS VOMIT VOTED VOTES VOUCH VOWED VROOM VYING WACKO
WACKY WADED WADER WADES WAFTS WAGED WAGES WAHOO WAIFS WAILS WAITS WAIVE WAKED WAKEN WAKES WALES
WALKS WALLS WANDS WANED WANES WANLY WANNA WANTS WARDS WARES WARMS WARNS WARPS WARTS WARTY WASHY
WASPS WATTS WAVED WAVER WAVES WAXED WAXEN WAXES WEALD WEALS WEANS WEARS WEEDS WEEDY WEEKS WEENY
WEEPS WEEPY WEFTS WEIRS WELCH WELDS WELLS WELLY WELSH WELTS WENCH WENDS WETLY WHACK WHEAL WHELK
WHELM WHELP WHETS WHIFF WHIMS WHINY WHIPS WHIRR WHIRS WHIST WHITS WHIZZ WHOMP WHOOP WHORL WHOSO
WICKS WIDER WIGHT WILED WILES WILLS WILLY WILTS WIMPS WIMPY WINCE WINCH WINDS WINED WINES WINGS
WINKS WINOS WIPED WIPES WIRED WIRES WISED WISER WISPS WISPY WITHE WIVES WIZEN WOKEN WOLDS WOMBS
WONKS WONKY WOODS WOODY WOOED WOOER WOOFS WOOLS WOOLY WOOZY WORDS WORDY WORKS WORMS WORMY WOWED
WRACK WRAPS WREAK WRENS WREST WRIER WRITS WRUNG WRYER WRYLY WURST XENON XEROX XYLEM YAHOO YANKS
YAPPY YARDS YARNS YAWED YAWLS YAWNS YEARS YELLS YELPS YENTA YETIS YIKES YODEL YOGIC YOKED YOKEL
YOKES YOLKS YOLKY YOURS YOWLS YUCCA YUCKY YULES YUMMY YURTS ZAPPY ZEROS ZESTS ZESTY ZILCH ZINGS
ZINGY ZIPPY ZONAL ZONED ZONES ZOOMS
