ACE ACT ADD AGE AGO AIM AIR ALL AND ANT ANY APE ARM ART ASH ASK AXE BAD BAG BAN BAR BAT BAY BED
BEE BET BIB BID BIG BIN BIT BOW BOX BOY BUD BUG BUN BUS BUY CAB CAN CAP CAR CAT COD COG COT COW
CRY CUB CUE CUP CUT DAM DAY DEN DEW DIE DIG DIM DIP DOG DOT DRY DYE EAR EAT EEL EGG ELF ELK ELM
END ERA EYE FAN FAR FAT FEE FEW FIG FIN FIR FIT FIX FLU FLY FOG FOX FRY FUN FUR GAP GAS GEM GET
GUM GUN GUT GUY HAM HAT HAY HEM HEN HIP HIT HOG HOP HOT HOW HUB HUE HUG HUM HUT ICE ICY ILL INK
INN IVY JAB JAM JAR JAW JET JOB JOG JOY JUG KEY KID KIT LAB LAD LAP LAW LAY LEG LET LID LIE LIP
LOG LOT LOW MAD MAN MAP MAT MEN MIX MOP MUD MUG NAG NAP NET NEW NOD NOW NUN NUT OAK OAR OAT ODD
OFF OIL OLD ONE ORB ORE OUT OWL OWN PAD PAL PAN PAW PAY PEA PEG PEN PET PEW PIE PIG PIN PIT POD
POP POT PUB PUN PUP PUT RAG RAM RAT RAW RAY RED RIB RIG RIM RIP ROD ROT ROW RUB RUG RUM RUN SAD
SAP SAW SAY SEA SEE SET SEW SHY SIN SIP SIT SIX SKI SKY SLY SOB SON SOW SOY SPA SPY SUM SUN TAB
TAG TAN TAP TAR TAX TEA TEN THE TIE TIN TIP TOE TON TOP TOW TOY TRY TUB TUG TWO URN USE VAN VAT
VET VOW WAG WAR WAX WAY WEB WED WET WHO WHY WIG WIN WIT YAK YAM YES YET YOU ZIP ZOO

ABLE ACHE ACID ACRE ALSO ARCH AREA ARMY ATOM AUNT AWAY AXLE BABY BACK BAIL BAIT BAKE BALD BALL
BAND BANG BANK BARE BARK BARN BASE BATH BEAD BEAK BEAM BEAN BEAR BEAT BEEF BEER BELL BELT BEND
BEST BIKE BILL BIND BIRD BITE BLOT BLOW BLUE BLUR BOAR BOAT BODY BOIL BOLD BOLT BOMB BOND BONE
BOOK BOOM BOOT BORE BORN BOSS BOTH BOWL BRAG BREW BRIM BROW BUCK BULB BULL BUMP BUNK BURN BURY
BUSH BUSY CAFE CAGE CAKE CALF CALL CALM CAMP CANE CAPE CARD CARE CART CASE CASH CAST CAVE CELL
CENT CHAP CHAT CHEF CHEW CHIN CHIP CHOP CITY CLAM CLAN CLAP CLAW CLAY CLIP CLOG CLUB CLUE COAL
COAT CODE COIL COIN COLD COLT COMB COME CONE COOK COOL COPE COPY CORD CORE CORK CORN COST COVE
COZY CRAB CREW CRIB CROP CROW CUBE CUFF CURB CURE CURL CUTE DAMP DARE DARK DART DASH DATE DAWN
DEAD DEAF DEAL DEAR DEBT DECK DEED DEEP DEER DENT DENY DESK DIAL DICE DIET DIME DINE DIRT DISH
DIVE DOCK DOLL DOME DONE DOOR DOSE DOVE DOWN DRAG DRAW DRIP DROP DRUM DUCK DUEL DUET DUKE DULL
DUMP DUNE DUSK DUST DUTY EACH EARN EASE EAST EASY ECHO EDGE EDIT ENVY EPIC EVEN EVER EVIL EXAM
EXIT FACE FACT FADE FAIL FAIR FAKE FALL FAME FANG FARM FAST FATE FAWN FEAR FEAT FEED FEEL FEET
FELT FERN FILE FILL FILM FIND FINE FIRE FIRM FISH FIST FIVE FIZZ FLAG FLAP FLAT FLAW FLEA FLEW
FLEX FLIP FLOP FLOW FOAM FOIL FOLD FOLK FOND FONT FOOD FOOL FOOT FORK FORM FORT FOUL FOUR FREE
FROG FROM FUEL FULL FUND FURY FUSE FUSS FUZZ GAIN GALE GAME GANG GASP GATE GAZE GEAR GERM GIFT
GIRL GIVE GLAD GLEE GLOW GLUE GLUM GOAL GOAT GOLD GOLF GONE GONG GOOD GOWN GRAB GRAM GRAY GREW
GRID GRIM GRIN GRIP GRIT GROW GULF GULL GULP GUST HAIL HAIR HALF HALL HALO HALT HAND HANG HARD
HARE HARM HARP HATE HAUL HAVE HAWK HAZE HAZY HEAD HEAL HEAP HEAR HEAT HEEL HELD HELM HELP HERB
HERD HERE HERO HIDE HIGH HIKE HILL HINT HIRE HIVE HOLD HOLE HOLY HOME HONK HOOD HOOF HOOK HOOP
HOOT HOPE HORN HOSE HOST HOUR HOWL HUGE HULL HUMP HUNT HURL HURT HUSH HYMN ICON IDEA IDLE IDOL
INCH INTO IRIS IRON ITCH ITEM JADE JAIL JAZZ JEEP JOIN JOKE JOLT JUMP JUNK JURY JUST KEEN KEEP
KELP KEPT KICK KILN KILT KIND KING KISS KITE KIWI KNEE KNEW KNIT KNOB KNOT KNOW LACE LACK LADY
LAKE LAMB LAMP LAND LANE LARK LAST LATE LAVA LAWN LAZY LEAD LEAF LEAK LEAN LEAP LEFT LEND LENS
LESS LICK LIFE LIFT LIKE LILY LIMB LIME LIMP LINE LINK LION LIST LIVE LOAD LOAF LOAN LOCK LOFT
LONG LOOK LOOM LOOP LORD LOSE LOSS LOST LOUD LOVE LUCK LUMP LUNG LURE LURK LUSH MADE MAID MAIL
MAIN MAKE MALE MALL MANE MANY MARE MARK MASH MASK MAST MATE MAZE MEAL MEAN MEAT MEEK MEET MELT
MEMO MEND MENU MESH MESS MICE MILD MILE MILK MILL MIME MIND MINE MINT MIST MOAN MOAT MODE MOLE
MONK MOOD MOON MOSS MOST MOTH MOVE MUCH MULE MUST MUTE MYTH NAIL NAME NAVY NEAR NEAT NECK NEED
NEST NEWS NEWT NEXT NICE NINE NONE NOON NOSE NOTE NOUN NUMB OATH OBEY OMEN OMIT ONCE ONLY OPEN
ORAL OVAL OVEN OVER PACE PACK PACT PAGE PAID PAIL PAIN PAIR PALE PALM PANE PARK PART PASS PAST
PATH PAVE PAWN PEAK PEAR PECK PEEK PEEL PEER PERK PEST PICK PIER PIKE PILE PILL PINE PINK PINT
PIPE PITY PLAN PLAY PLEA PLOT PLOW PLUG PLUM PLUS POEM POET POKE POLE POLL POND PONY POOL PORK
PORT POSE POSH POST POUR PRAY PROP PUFF PULL PULP PUMA PUMP PURE PUSH QUIT QUIZ RACE RACK RAFT
RAGE RAID RAIL RAIN RAKE RAMP RANK RARE RASH RATE READ REAL REED REEF REEL RELY RENT REST RICE
RICH RIDE RIND RING RINK RIOT RIPE RISE RISK ROAD ROAM ROAR ROBE ROCK ROLE ROLL ROOF ROOM ROOT
ROPE ROSE ROSY RUBY RUDE RUIN RULE RUNG RUSH RUST SACK SAFE SAGA SAGE SAID SAIL SALE SALT SAME
SAND SANE SANG SANK SASH SAVE SCAN SCAR SEAL SEAM SEAT SEED SEEK SEEM SELF SELL SEND SENT SHED
SHIN SHIP SHOE SHOP SHOT SHOW SHUT SICK SIDE SIGH SIGN SILK SING SINK SITE SIZE SKID SKIM SKIN
SKIP SLAB SLAM SLAP SLED SLID SLIM SLIP SLOT SLOW SLUG SMOG SNAG SNAP SNOW SNUG SOAK SOAP SOAR
SOCK SODA SOFA SOFT SOIL SOLD SOLE SOLO SOME SONG SOON SOOT SORE SORT SOUL SOUP SOUR SPAN SPIN
SPOT SPUN SPUR STAR STAY STEM STEP STEW STIR STOP SUCH SUIT SUNG SUNK SURE SURF SWAM SWAN SWAP
SWAY SWIM TACO TAIL TAKE TALE TALK TALL TAME TANK TAPE TART TASK TAXI TEAM TEAR TELL TENT TERM
TEST TEXT THAN THAT THAW THEM THEN THEY THIN THIS TICK TIDE TIDY TILE TILT TIME TINY TIRE TOAD
TOLD TOLL TOMB TONE TOOK TOOL TORE TORN TOSS TOUR TOWN TRAP TRAY TREE TREK TRIM TRIO TRIP TROT
TRUE TUBA TUBE TUCK TUNA TUNE TURF TURN TUSK TWIG TWIN TYPE UGLY UNDO UNIT UPON URGE USER VAIN
VARY VASE VAST VEIL VEIN VENT VERB VERY VEST VETO VIEW VINE VOID VOLT VOTE WADE WAGE WAIL WAIT
WAKE WALK WALL WAND WANT WARD WARM WARN WARP WASH WASP WAVE WAVY WEAK WEAR WEED WEEK WEEP WELD
WELL WENT WEPT WEST WHAT WHEN WHIM WHIP WICK WIDE WIFE WILD WILL WIND WINE WING WINK WIPE WIRE
WISE WISH WITH WOKE WOLF WOOD WOOL WORD WORE WORK WORM WORN WRAP WREN YARD YARN YAWN YEAR YELL
YOGA YOLK YOUR ZERO ZEST ZINC ZONE ZOOM

ABOUT ABOVE ACORN ACTOR ADAPT ADMIT ADOPT ADORE ADULT AFTER AGAIN AGENT AGILE AGREE AHEAD AISLE
ALARM ALBUM ALERT ALIEN ALIKE ALIVE ALLEY ALLOW ALLOY ALONE ALONG ALOUD ALTAR ALTER AMAZE AMBER
AMBLE AMPLE AMUSE ANGEL ANGER ANGLE ANGRY ANKLE ANNOY ANVIL APART APPLE APPLY APRON ARENA ARGUE
ARISE ARMOR AROMA ARROW ASIDE ATLAS ATTIC AUDIO AVOID AWAKE AWARD AWARE AWFUL BACON BADGE BAGEL
BAKER BANJO BARGE BASIC BASIL BASIN BATCH BATHE BATON BEACH BEARD BEAST BEGIN BEING BELLY BELOW
BENCH BERRY BIRCH BIRTH BISON BLACK BLADE BLAME BLAND BLANK BLAST BLAZE BLEAK BLEND BLESS BLIMP
BLIND BLINK BLISS BLOCK BLOOD BLOOM BLUFF BLUNT BLUSH BOARD BOAST BONUS BOOST BOOTH BOUND BOXER
BRACE BRAID BRAIN BRAKE BRAND BRASS BRAVE BREAD BREAK BREED BRICK BRIDE BRIEF BRING BRINK BRISK
BROAD BROKE BROOK BROOM BROTH BROWN BRUSH BUDDY BUDGE BUGLE BUILD BUILT BULKY BUNCH BUNNY BURNT
BURST BUYER CABIN CABLE CAMEL CANAL CANDY CANOE CARGO CAROL CARRY CARVE CATCH CAUSE CEDAR CELLO
CHAIN CHAIR CHALK CHAMP CHANT CHAOS CHARM CHART CHASE CHEAP CHEAT CHECK CHEEK CHEER CHESS CHEST
CHICK CHIEF CHILD CHILI CHILL CHIME CHIRP CHOIR CHORD CHORE CHUNK CHURN CIDER CIGAR CIVIC CIVIL
CLAIM CLAMP CLANG CLASH CLASP CLASS CLEAN CLEAR CLERK CLICK CLIFF CLIMB CLING CLOAK CLOCK CLONE
CLOSE CLOTH CLOUD CLOVE CLOWN CLUMP COACH COAST COBRA COCOA COLOR COMET COMIC COMMA CORAL COUCH
COUGH COULD COUNT COURT COVER CRACK CRAFT CRAMP CRANE CRANK CRASH CRATE CRAVE CRAWL CRAZY CREAK
CREAM CREEK CREEP CREST CRIME CRISP CROAK CROOK CROSS CROWD CROWN CRUDE CRUEL CRUMB CRUSH CRUST
CURLY CURRY CURSE CURVE CYCLE DAILY DAIRY DAISY DANCE DECAY DECOR DECOY DELAY DELTA DENSE DEPOT
DEPTH DIARY DIGIT DINER DIRTY DISCO DITCH DIVER DIZZY DODGE DONOR DOUBT DOUGH DOZEN DRAFT DRAIN
DRAMA DRANK DRAPE DRAWN DREAD DREAM DRESS DRIED DRIFT DRILL DRINK DRIVE DRONE DROOP DROVE DROWN
DRYER DUSTY DWARF DWELL EAGER EAGLE EARLY EARTH EASEL EATEN EIGHT ELBOW ELDER ELECT ELITE EMAIL
EMBER EMPTY ENEMY ENJOY ENTER ENTRY EQUAL EQUIP ERASE ERROR ERUPT ESSAY EVENT EVERY EXACT EXILE
EXIST EXTRA FABLE FAINT FAIRY FAITH FALSE FANCY FAULT FAVOR FEAST FENCE FERRY FETCH FEVER FIBER
FIELD FIERY FIFTH FIFTY FIGHT FINAL FINCH FIRST FLAIR FLAKE FLAME FLARE FLASH FLASK FLEET FLESH
FLICK FLING FLINT FLOAT FLOCK FLOOD FLOOR FLOUR FLUID FLUSH FLUTE FOCUS FOGGY FORCE FORGE FORTY
FORUM FOUND FRAME FRANK FRAUD FRESH FRIED FRILL FRONT FROST FROWN FROZE FRUIT FUDGE FULLY FUNNY
FURRY FUSSY FUZZY GAUGE GECKO GEESE GENIE GHOST GIANT GIVEN GLADE GLAND GLARE GLASS GLAZE GLEAM
GLIDE GLINT GLOBE GLOOM GLORY GLOSS GLOVE GNOME GOING GOOSE GORGE GRACE GRADE GRAIN GRAND GRANT
GRAPE GRAPH GRASP GRASS GRATE GRAVE GRAVY GRAZE GREAT GREED GREEN GREET GRIEF GRILL GRIME GRIND
GROAN GROOM GROUP GROVE GROWL GROWN GRUNT GUARD GUESS GUEST GUIDE GUILD GUILT HABIT HAIRY HANDY
HAPPY HARDY HARSH HASTE HASTY HATCH HAUNT HAVEN HAZEL HEART HEAVY HEDGE HELLO HERON HINGE HIPPO
HITCH HOARD HOBBY HOIST HOLLY HONEY HONOR HORSE HOTEL HOUND HOUSE HOVER HUMAN HUMID HUMOR HUNCH
HURRY HUSKY HUTCH HYENA ICING IDEAL IGLOO IMAGE IMPLY INDEX INLET INNER INPUT IRONY ISSUE IVORY
JEANS JELLY JEWEL JOINT JOKER JOLLY JUDGE JUICE JUICY JUMBO KAYAK KNACK KNEAD KNEEL KNIFE KNOCK
KNOWN KOALA LABEL LABOR LADLE LANCE LAPSE LARGE LASER LATCH LATER LAUGH LAYER LEAFY LEARN LEASE
LEASH LEAST LEAVE LEDGE LEGAL LEMON LEMUR LEVEL LEVER LIGHT LILAC LIMIT LINEN LIVER LLAMA LOBBY
LOCAL LODGE LOFTY LOGIC LOOSE LORRY LOTUS LOWER LOYAL LUCKY LUMPY LUNAR LUNCH LYRIC MAGIC MAJOR
MAKER MANGO MANOR MAPLE MARCH MARRY MARSH MASON MATCH MAYBE MAYOR MEDAL MEDIA MELON MERCY MERGE
MERIT MERRY MESSY METAL METER MIGHT MIMIC MINCE MINER MINOR MINUS MIRTH MISTY MIXER MODEL MOIST
MONEY MONTH MOOSE MORAL MOSSY MOTEL MOTOR MOTTO MOUND MOUNT MOURN MOUSE MOUTH MOVIE MUDDY MURAL
MURKY MUSIC NAIVE NASTY NAVAL NERVE NEVER NIECE NIGHT NINJA NINTH NOBLE NOISE NOISY NORTH NOTCH
NOVEL NUDGE NURSE NYLON OASIS OCCUR OCEAN OFFER OFTEN OLIVE ONION ONSET OPERA ORBIT ORDER ORGAN
OTHER OTTER OUGHT OUNCE OUTER OWNER OXIDE OZONE PAINT PANDA PANEL PANIC PAPER PARTY PASTA PASTE
PATCH PATIO PAUSE PEACE PEACH PEARL PECAN PEDAL PENNY PERCH PERIL PETAL PHASE PHONE PHOTO PIANO
PIECE PILOT PINCH PITCH PIVOT PIXEL PIZZA PLACE PLAID PLAIN PLANE PLANK PLANT PLATE PLAZA PLEAD
PLEAT PLUCK PLUMB PLUME PLUMP PLUSH POACH POINT POISE POKER POLAR POLKA POPPY PORCH POUCH POUND
POWER PRANK PRAWN PRESS PRICE PRIDE PRIME PRINT PRIOR PRISM PRIZE PROBE PRONE PROOF PROSE PROUD
PROVE PROWL PROXY PRUNE PULSE PUNCH PUPIL PUPPY PURSE QUACK QUAIL QUAKE QUEEN QUERY QUEST QUEUE
QUICK QUIET QUILL QUILT QUIRK QUITE QUOTA QUOTE RADAR RADIO RAINY RAISE RALLY RANCH RANGE RAPID
RATIO RAVEN RAZOR REACH REACT READY REALM REBEL REFER REIGN RELAX RELAY RELIC RENEW REPAY REPLY
RHINO RHYME RIDER RIDGE RIFLE RIGHT RIGID RINSE RIPEN RISKY RIVAL RIVER ROAST ROBIN ROBOT ROCKY
RODEO ROGUE ROOMY ROOST ROUGH ROUND ROUTE ROVER ROYAL RUGBY RULER RUMOR RURAL RUSTY SADLY SAINT
SALAD SALON SALSA SALTY SANDY SATIN SAUCE SAUNA SCALE SCALP SCARF SCARY SCENE SCENT SCOFF SCOLD
SCONE SCOOP SCOPE SCORE SCORN SCOUT SCOWL SCRAP SCREW SCRUB SEIZE SENSE SERVE SEVEN SHACK SHADE
SHADY SHAFT SHAKE SHAKY SHALL SHAME SHAPE SHARE SHARK SHARP SHAVE SHAWL SHEEP SHEER SHEET SHELF
SHELL SHIFT SHINE SHINY SHIRT SHOCK SHONE SHOOK SHOOT SHORE SHORT SHOUT SHOVE SHOWN SHRUB SHRUG
SIEGE SIEVE SIGHT SILKY SILLY SINCE SIREN SIXTH SIXTY SKATE SKILL SKIRT SKULL SKUNK SLACK SLANT
SLATE SLEEK SLEEP SLEET SLEPT SLICE SLICK SLIDE SLIME SLING SLOPE SLOTH SLUMP SLUSH SMACK SMALL
SMART SMASH SMEAR SMELL SMILE SMIRK SMOKE SMOKY SNACK SNAIL SNAKE SNARE SNARL SNEAK SNIFF SNORE
SNORT SNOUT SNOWY SOAPY SOGGY SOLAR SOLID SOLVE SONIC SORRY SOUND SOUTH SPACE SPADE SPARE SPARK
SPEAK SPEAR SPECK SPEED SPELL SPEND SPENT SPICE SPICY SPIKE SPILL SPINE SPIRE SPITE SPLAT SPLIT
SPOIL SPOKE SPOON SPORT SPOUT SPRAY SPRIG SQUAD SQUAT SQUID STACK STAFF STAGE STAIN STAIR STAKE
STALE STALK STALL STAMP STAND STARE STARK START STASH STATE STEAK STEAL STEAM STEEL STEEP STEER
STERN STICK STIFF STILL STING STINK STOCK STOLE STOMP STONE STONY STOOD STOOL STOOP STORE STORK
STORM STORY STOUT STOVE STRAP STRAW STRAY STRIP STRUM STRUT STUCK STUDY STUFF STUMP STUNG STUNT
STYLE SUGAR SUITE SUNNY SUPER SURGE SUSHI SWAMP SWARM SWEAR SWEAT SWEEP SWEET SWELL SWEPT SWIFT
SWING SWIPE SWIRL SWOOP SWORD SYRUP TABLE TAKEN TALLY TALON TANGO TANGY TAPER TASTE TASTY TEACH
TEASE TEETH TEMPO TEMPT TENOR TENSE TENTH THANK THEFT THEIR THEME THERE THESE THICK THIEF THIGH
THING THINK THIRD THORN THOSE THREE THREW THROW THUMB THUMP THYME TIARA TIDAL TIGER TIGHT TIMER
TIMID TIRED TITLE TOAST TODAY TOKEN TONIC TOOTH TOPAZ TOPIC TORCH TOTAL TOUCH TOUGH TOWEL TOWER
TOXIC TRACE TRACK TRADE TRAIL TRAIN TRAIT TRAMP TRASH TREAD TREAT TREND TRIAL TRIBE TRICK TRIED
TROLL TROOP TROUT TRUCE TRUCK TRULY TRUNK TRUST TRUTH TULIP TUNER TUNIC TUTOR TWANG TWEAK TWEED
TWICE TWINE TWIRL TWIST ULTRA UNCLE UNDER UNFIT UNION UNITE UNITY UNTIE UNTIL UPPER UPSET URBAN
USAGE USHER USUAL UTTER VAGUE VALID VALUE VALVE VAPOR VAULT VENOM VENUE VERGE VERSE VIDEO VIGOR
VILLA VINYL VIOLA VIPER VIRAL VIRUS VISIT VISOR VISTA VITAL VIVID VOCAL VOICE VOTER VOWEL WAFER
WAGER WAGON WAIST WALTZ WASTE WATCH WATER WEARY WEAVE WEDGE WEIGH WEIRD WHALE WHARF WHEAT WHEEL
WHERE WHICH WHILE WHINE WHIRL WHISK WHITE WHOLE WHOSE WIDEN WIDOW WIDTH WIELD WINDY WIPER WITCH
WITTY WOMAN WOMEN WORLD WORRY WORSE WORST WORTH WOULD WOUND WOVEN WRATH WRECK WRING WRIST WRITE
WRONG WROTE YACHT YEARN YEAST YIELD YOUNG YOUTH ZEBRA
