A ABACUSES ABIDE ABILITY ABLE ABOARD ABOMINATE ABOUT ABOVE ABROAD ACACIA ACADEMIC ACCELERATE
ACCURATE ACE ACHE ACID ACORN ACOUSTIC ACRE ACREAGE ACROBAT ACROBATIC ACROSS ACT ACTION ACTIVITY
ACTOR ACUTE ADAGIO ADD ADIEU ADOBE ADOPT ADORABLE ADORE ADULT ADVENTURE AEON AERIAL AEROBICS
AEROPLANE AEROSOL AFLOAT AFRAID AFTERNOON AFTERSHOCK AGAIN AGE AGENDA AGILE AGO AGREE AGREED AGROUND
AHEAD AID AIDE AILERON AIM AIMLESS AIOLI AIR AIRBAG AIRBOAT AIRBORNE AIRBRUSH AIRCRAFT AIRDROP
AIRFIELD AIRFLOW AIRLESS AIRLIFT AIRLINE AIRLOCK AIRMAIL AIRPLANE AIRPORT AIRSHIP AIRSICK AIRSPACE
AIRSPEED AIRSTREAM AIRSTRIP AIRTIGHT AIRTIME AIRWAY AIRY AISLE AJAR ALARM ALBATROSS ALBUM ALCOVE ALE
ALERT ALIEN ALIKE ALIVE ALL ALLEY ALLIGATOR ALLOW ALMOND ALOE ALOFT ALOHA ALONE ALONG ALOUD ALPACA
ALPHABET ALPHABETIC ALSO ALTHOUGH ALTO ALUMINUM ALWAYS AM AMATEUR AMAZE AMAZED AMAZING AMBER
AMBIGUOUS AMOEBA AMPHIBIAN AMULET AMUSE AN ANACONDA ANAGRAM ANALOGUE ANALOGY ANATOMY ANCHOR ANCIENT
AND ANEMONE ANGEL ANGLE ANGRY ANIMAL ANKLE ANOINT ANOTHER ANSWER ANT ANTEATER ANTELOPE ANTENNA
ANTICIPATE ANTLER ANXIOUS ANY ANYONE ANYTHING APE APERITIF APOLOGIZE APOLOGY APPEAR APPLAUSE APPLE
APRICOT APRON AQUA AQUAMARINE AQUARIUM AQUATIC AQUEDUCT AQUEOUS ARC ARCADE ARCH ARCHAEOLOGY ARCHERY
ARE AREA ARENA ARIA ARISE ARM ARMADILLO ARMCHAIR ARMY AROMA AROSE AROUND ARRIVE ARROW ART ARTICHOKE
ARTIST AS ASH ASIDE ASK ASLEEP ASPEN ASTEROID ASTRONAUT AT ATE ATLAS ATOM ATTIC AUCTION AUCTIONEER
AUDACIOUS AUDIBLE AUDIENCE AUDIO AUDITION AUDITORIUM AUNT AUNTIES AURA AURORA AUTHENTIC AUTHOR AUTO
AUTOMATIC AUTOMOBILE AUTUMN AVALANCHE AVENUE AVERAGE AVIATION AVOCADO AVOID AWAKE AWAKEN AWARD AWARE
AWAY AWE AWESOME AWKWARD AXE AXIS AXLE AZALEA AZURE

BABOON BABY BACK BACKGROUND BACKPACK BACKWARD BACKWARDS BACKYARD BACON BAD BADGE BADGER BADMINTON
BAG BAGATELLE BAGEL BAGPIPE BAKE BAKER BALANCE BALL BALLERINA BALLET BALLOON BALLOONS BAMBOO BANANA
BAND BANDANA BANDSTAND BANJO BANK BARBECUE BAREFOOT BARK BARLEY BARN BAROQUE BASEBALL BASIC BASIL
BASIN BASKET BASKETBALL BASSOON BAT BATH BATHROOM BATHTUB BAY BAZAAR BE BEACH BEACHES BEACHFRONT
BEACHHEAD BEACON BEAD BEAGLE BEAK BEAKER BEAM BEAN BEANIE BEANPOLE BEANSTALK BEAR BEARD BEAST BEAT
BEAU BEAUTEOUS BEAUTIES BEAUTIFUL BEAUTY BEAVER BECAUSE BECOME BECOMING BED BEDROOM BEDSHEET BEDTIME
BEE BEEF BEEFEATER BEEFIEST BEEFSTEAK BEEHIVE BEEKEEPER BEEKEEPING BEELINE BEEP BEETLE BEETROOT
BEFORE BEGIN BEHAVE BEHIND BELIEVE BELL BELOW BELT BENCH BEND BENEATH BERRY BEST BETWEEN BICYCLE BIG
BIKE BIKINI BIN BIRCH BIRD BIRDBATH BIRDSEED BIRDSONG BIRTHDAY BIRTHDAYS BIRTHPLACE BISCUIT BISON
BITE BLACK BLACKBERRY BLACKBIRD BLACKBOARD BLACKSMITH BLANKET BLAZE BLIZZARD BLOOM BLOSSOM BLOUSE
BLOW BLUE BLUEBELL BLUEBERRY BLUEBIRD BLUEJAY BOA BOARD BOAT BOATHOOK BOATHOUSE BOATLOAD BOIL BOLD
BONE BONFIRE BONOBO BONSAI BOO BOOGIE BOOK BOOKCASE BOOKKEEPER BOOKLET BOOKMARK BOOKSELLER BOOKSHELF
BOOKSHOP BOOKSTORE BOOKWORM BOOLEAN BOOM BOOMERANG BOOST BOOT BOOTSTRAPS BOTTLE BOUGH BOUNCE
BOUNTIFUL BOUQUET BOUTIQUE BOW BOWL BOX BOY BRACELET BRACKET BRAIN BRAKE BRANCH BRANCHES BRAVE BREAD
BREADCRUMB BREADFRUIT BREADTH BREAK BREAKFAST BREATH BREATHE BREEZE BRICK BRIDGE BRIGHT BRIGHTEST
BRIGHTNESS BRILLIANT BRING BRIOCHE BROCCOLI BROOK BROOM BROTHER BROUGHT BROWN BRUSH BUBBLE BUCKET
BUD BUFFALO BUG BUILD BUILDING BULLFROG BUMBLEBEE BUMP BUN BUNNY BUREAU BUS BUSH BUSINESS BUT BUTTER
BUTTERCUP BUTTERFLIES BUTTERFLY BUTTERMILK BUTTON BUY BY

CAB CABANA CABBAGE CABIN CABINET CACTUS CAFE CAFETERIA CAGE CAKE CALENDAR CALF CALL CALM CALORIE
CAMEL CAMERA CAMOMILE CAMOUFLAGE CAMP CAMPFIRE CAN CANAL CANARY CANDLE CANDLELIT CANDY CANOE CANOPY
CANTALOUPE CANYON CAP CAPABILITY CAPE CAPITAL CAPTAIN CAR CARAMEL CARAVAN CARD CARDBOARD CARDINAL
CARE CARETAKER CARIBOU CARNIVAL CAROL CAROUSEL CARPENTER CARPET CARROT CARROTS CART CARTOON
CARTWHEEL CASTLE CAT CATAMARAN CATCH CATCHPHRASE CATEGORY CATERPILLAR CATFISH CATNAP CATNAPS
CAULIFLOWER CAUTION CAUTIOUS CAVE CAVERN CEDAR CEILING CELEBRATE CELERY CENTIPEDE CENTURY CEREAL
CEREMONY CHAIN CHAIR CHALK CHAMELEON CHAMPION CHANCE CHANGE CHANNEL CHAPTER CHARIOT CHEEK CHEER
CHEERFUL CHEESE CHEESECAKE CHEETAH CHERRY CHESS CHEST CHESTNUT CHICK CHICKEN CHIEF CHILD CHILDREN
CHIMNEY CHIMPANZEE CHIN CHIPMUNK CHIRP CHOCOLATE CHORUS CHURCH CICADA CIDER CINEMA CINNAMON CIRCLE
CIRCUS CITY CLAP CLARINET CLASSIC CLASSROOM CLAY CLEAN CLEAR CLEMENTINE CLIFF CLIMATE CLIMB CLIMBER
CLIMBING CLOCK CLOCKWORK CLOUD CLOVER CLOWN CLUB CLUE COACH COAL COAST COASTAL COASTLINE COAT COBWEB
COCKROACH COCOA COCONUT COCONUTS COCOON CODE COFFEE COIL COIN COLD COLLIE COLONY COMB COME COMEDY
COMET COMIC COMPASS COMPLETE COMPUTER CONCERT CONE CONSONANT CONTEST CONTINENT COOK COOKBOOK COOKIE
COOKIES COOKOUT COOL COOLHEADED COPIOUS CORAL CORK CORN CORNER CORRIDOR COSTUME COTTAGE COTTON COUCH
COUGAR COUNT COUNTESS COUNTRY COUPLE COURAGE COURAGEOUS COURSE COURTEOUS COURTESY COUSIN COVE COW
COYOTE CRAB CRANBERRY CRANE CRASH CRAYON CREAM CREATE CREATION CREATURE CREEK CRESCENT CRICKET
CRIMSON CRISP CROCODILE CROISSANT CROSSROADS CROSSWORD CROW CROWN CRUNCH CRY CRYSTAL CUB CUBE CUCKOO
CUCUMBER CUE CUISINE CUP CUPBOARD CUPCAKE CURIOSITY CURIOUS CURL CURTAIN CUSHION CUT CUTE

DAD DAFFODIL DAHLIA DAILY DAINTY DAIRY DAISY DAMAGE DANCE DANDELION DARK DASH DAUGHTER DAWN DAY
DAYBREAK DAYDREAM DAYDREAMER DAYLIGHT DEAL DEAR DEBATE DECADE DECIDE DECORATE DECORATIVE DEDICATE
DEEP DEEPEST DEER DEGREE DELETE DELICATE DELICATESSEN DELICIOUS DELIGHT DELIGHTFUL DEN DENIM DESERT
DESK DESSERT DEW DIAGRAM DIAL DIALOGUE DIAMOND DIARY DICE DID DIE DIET DIG DIGITAL DINNER DINOSAUR
DIRECTION DISH DISTANCE DIVE DIVIDE DIZZY DO DOCTOR DODO DOG DOLL DOLPHIN DOME DOMINO DONKEY DOODLE
DOOR DOORBELL DOORKEEPER DOORKNOB DOORMAT DOORSTEP DOORWAY DORMOUSE DOT DOUBLE DOUGH DOUGHNUT DOVE
DOWN DOWNHILL DOWNSTAIRS DOZEN DRAGON DRAGONFLY DRAGONS DRAW DREAM DREAMER DREAMING DREAMY DRESS
DRIFT DRIFTWOOD DRINK DRIVEWAY DRIZZLE DROP DROUGHT DRUM DRUMSTICK DRY DUALITY DUCK DUCKLING DUE
DUET DUMPLING DUNE DUNGEON DUO DUSK DUST

EACH EAGER EAGERLY EAGLE EAR EARACHE EARDRUM EARFUL EARL EARLIER EARLIEST EARLOBE EARLY EARMARK
EARMUFF EARMUFFS EARN EARNER EARNEST EARPHONE EARPLUG EARRING EARRINGS EARSHOT EARTH EARTHBOUND
EARTHEN EARTHLING EARTHLY EARTHQUAKE EARTHWARD EARTHWORK EARTHWORM EARTHWORMS EARTHY EARWIG EASE
EASEL EASIER EASIEST EASILY EAST EASTERN EASTWARD EASY EASYGOING EAT EATEN EATING EAVES EBB ECHIDNA
ECHO ECLIPSE ECOLOGY ECONOMY EDGE EDIFICE EDIT EDITOR EDUCATE EDUCATION EEL EERIE EERIEST EGG
EGGPLANT EGGSHELL EGO EIGHT EIGHTEEN EIGHTEENTH EIGHTH EIGHTHS EIGHTIES EIGHTY EITHER ELBOW ELDER
ELEGANT ELEMENT ELEMENTARY ELEPHANT ELEVATE ELEVATION ELEVATOR ELEVEN ELF ELITE ELK ELM ELOPE EMAIL
EMANATION EMERALD EMOTION EMPEROR EMPIRE EMPTY EMU ENAMEL ENCOURAGE END ENERGY ENGINE ENJOY ENOUGH
ENVELOPE EON EPIC EPISODE EQUAL EQUALITY EQUATE EQUATION EQUATOR EQUILIBRIUM EQUINE EQUINOX
EQUIPMENT ERA ERASE ERUPT ESCAPE EUCALYPTUS EUREKA EVAPORATE EVE EVEN EVENING EVENLY EVENT EVENTUAL
EVER EVERGREEN EVERY EVERYBODY EVERYONE EVERYTHING EVERYWHERE EVIDENCE EVIL EVOKE EWE EXAGGERATE
EXAM EXAMINE EXAMPLE EXCELLENT EXECUTE EXERCISE EXIT EXOTIC EXTRA EYE EYEBROW EYELASH EYESIGHT

FABLE FABRIC FABULOUS FACE FACETIOUS FACTORY FAIR FAIRGROUND FAIRNESS FAIRY FAIRYLAND FAIRYTALE
FAITHFUL FALCON FALL FAMILY FAMOUS FAN FANTASTIC FANTASY FAR FAREWELL FARM FAST FATHER FAVORITE FAWN
FEAR FEAST FEATHER FEATHERS FEATURED FEDORA FEE FEEL FEET FELINE FENCE FERN FERRET FESTIVAL FEVER
FEW FIELD FIESTA FIFTEEN FIG FIGURE FIN FINAL FINALE FINALLY FIND FINE FINGER FINGERTIP FIR FIRE
FIREFIGHTER FIREFLY FIREPLACE FIRESIDE FIREWOOD FIREWORK FIREWORKS FIRST FISH FIT FIVE FIX FLAG
FLAGPOLE FLAGSTAFF FLAME FLAMINGO FLASH FLASHLIGHT FLEA FLIGHT FLIGHTS FLOAT FLOATY FLOCK FLOOD
FLOOR FLOUR FLOW FLOWER FLUTE FLUTTER FLY FLYING FOAL FOAM FOCUS FOE FOG FOOD FOOL FOOT FOOTAGE
FOOTBALL FOOTBOARD FOOTBRIDGE FOOTHILL FOOTLIGHTS FOOTLOOSE FOOTNOTE FOOTPATH FOOTPRINT FOOTPRINTS
FOOTSTEP FOOTSTOOL FOOTWEAR FOR FOREST FOREVER FORK FORTH FORTNIGHT FORWARD FORWARDS FOUNTAIN FOUR
FOURTEEN FOURTEENTH FOURTH FOX FRECKLES FREE FREEDOM FREEZE FREIGHT FRIEND FRIENDLY FRIENDS
FRIENDSHIP FROG FROST FROZEN FRUIT FRUITCAKE FRUITFUL FRY FUEL FULL FUN FUNNY FUR FURIOUS FURNITURE
FUTURE

GALAXY GALLERY GALORE GAME GAP GARAGE GARDEN GARDENER GARDENING GARLIC GASEOUS GATE GAZEBO GAZELLE
GEAR GECKO GEESE GEM GENERAL GENERATE GENERATOR GENEROSITY GENEROUS GENTLE GENUINE GEOGRAPHY GET
GHOST GIANT GIFT GIGANTIC GIGGLE GINGER GINGERBREAD GIRAFFE GIRL GIVE GLACIER GLASS GLIDE GLIMPSE
GLOBE GLOW GLUE GNU GO GOAL GOALIE GOALKEEPER GOAT GOGGLES GOLD GOLDEN GOLDFINCH GOLDFISH GOO GOOD
GOODBYE GOODHEARTED GOODIE GOODIES GOODNESS GOODNIGHT GOOEY GOOSE GOOSEBERRY GOOSEBUMPS GOOSENECK
GORGEOUS GORILLA GRACIOUS GRAIN GRANDCHILD GRANDFATHER GRANDMOTHER GRAPE GRAPEFRUIT GRAPEVINE
GRAPHITE GRASS GRASSHOPPER GRASSLAND GRAVITY GREAT GREEN GREENERY GREENHOUSE GREYHOUND GRIFFIN GRIN
GRIZZLY GROUND GROUP GROW GROWTH GUARD GUARDIAN GUESS GUEST GUIDE GUINEA GUITAR GULL GUM GYMNASTICS

HABANERO HABIT HABITAT HAD HAIL HAILSTONE HAILSTORM HAIR HAIRBRUSH HAIRCUT HAIRPIECE HALF HALIBUT
HALL HALLOWEEN HAM HAMMER HAMMOCK HAMSTER HAND HANDBOOK HANDSPRING HANDSTAND HANDWRITING HAPPINESS
HAPPY HARE HARMONIC HARMONICA HARMONY HARP HARVEST HAS HAT HAVE HAWK HAY HAYSTACK HAZEL HE HEAD
HEADBAND HEADBOARD HEADGEAR HEADLAND HEADLIGHT HEADLIGHTS HEADLINE HEADPHONE HEADPHONES HEADPIECE
HEADROOM HEADSCARF HEADSTAND HEADSTRONG HEADWIND HEALTH HEALTHY HEAP HEAR HEART HEARTBEAT HEARTBREAK
HEARTFELT HEARTH HEARTSTRINGS HEAT HEAVEN HEAVILY HEAVY HEDGE HEDGEHOG HEEL HEIGHT HEIGHTS HEIRLOOM
HELICOPTER HELLO HELP HELPFUL HEN HER HERB HERE HERITAGE HERO HERON HEXAGON HI HIBERNATE HICCUP HIDE
HIDEOUS HIGH HIGHER HILARIOUS HILL HIM HIPPO HIPPOPOTAMUS HIS HISTORY HIVE HOE HOLD HOLE HOLIDAY
HOME HOMEMADE HOMEWORK HONEY HONEYBEE HONEYCOMB HONEYMOON HONEYSUCKLE HOOD HOODIE HOOF HOOK HOOP
HOORAY HOOT HOP HOPE HOPSCOTCH HORIZON HORN HORSE HORSEMAN HORSESHOE HOSPITAL HOT HOTEL HOUND HOUR
HOURGLASS HOUSE HOUSEBOAT HOUSEFUL HOUSEKEEPER HOW HUE HUG HUGE HUM HUMAN HUMMINGBIRD HURRICANE HUSH
HUT

I IBIS ICE ICEBERG ICING ICON ICY IDEA IDEAL IDEOLOGUE IDEOLOGY IDLE IDOL IF IGLOO IGNEOUS IGUANA
ILL ILLUMINATE IMAGE IMAGINARY IMAGINATION IMAGINATIVE IMAGINE IMITATE IMP IMPALA IMPORTANT IN INCH
INDEX INDIGO INDOOR INERTIA INITIAL INK INN INNUENDO INSECT INSECTS INSTEAD INTO INVISIBLE ION IOTA
IRATE IRIDIUM IRIS IRON IS ISLAND ISLE ISOLATE ISSUE IT ITEM ITS ITSELF IVORY IVY

JACKET JADE JAGUAR JAM JAMBOREE JAR JASMINE JAY JAZZ JEALOUS JELLY JELLYBEAN JELLYFISH JET JEWEL
JIGSAW JOG JOIN JOKE JONQUIL JOURNEY JOY JOYFULLY JOYOUS JUBILEE JUG JUICE JUKEBOX JUMP JUNCTION
JUNGLE JUNIPER JUST

KALEIDOSCOPE KANGAROO KARAOKE KARATE KAYAK KAZOO KEEN KEEP KEEPSAKE KETCHUP KETTLE KEY KEYBOARD KICK
KID KILOMETER KIMONO KIND KINDNESS KING KINGDOM KINGFISHER KIT KITCHEN KITE KITTEN KIWI KNAPSACK
KNEE KNIGHT KNIGHTHOOD KNOT KOALA KUMQUAT

LABEL LABYRINTH LADDER LADY LADYBIRD LADYBUG LAGOON LAKE LAMB LAMP LAND LANDSCAPE LANE LANGUAGE
LANTERN LAP LARGE LARK LAST LATE LAUGH LAUGHING LAUGHTER LAUNCH LAUNDRY LAVA LAVENDER LAW LAWN LAY
LAZY LEADER LEAF LEAFHOPPER LEAFLET LEAGUE LEAN LEANING LEAP LEAPFROG LEARN LEATHER LEFT LEG LEGATO
LEISURE LEMMING LEMON LEMONADE LEMUR LENGTH LENGTHS LEOPARD LESSON LET LETTER LETTERS LETTUCE LEVEL
LIBRARY LID LIE LIFE LIFEBOAT LIFEGUARD LIFETIME LIFT LIGHT LIGHTHOUSE LIGHTNING LIGHTS LIGHTWEIGHT
LIKE LIKEWISE LILAC LILY LIME LIMERICK LIMIT LIMOUSINE LINE LINEAGE LION LIONESS LIP LIST LITERATE
LITERATURE LIVE LIZARD LLAMA LLAMAS LOAF LOBSTER LOCAL LOCATION LOCOMOTIVE LOG LOLLIPOPS LONG LOOK
LOOKOUT LOOM LOOP LOOPHOLE LOOSE LOT LOTUS LOUD LOUDMOUTH LOUDSPEAKER LOUNGE LOVE LOW LUCK LUCKY
LULLABY LUMINOUS LUNAR LUNCH

MACADAMIA MACARONI MACAROON MACHINE MADE MAGAZINE MAGENTA MAGIC MAGICAL MAGICIAN MAGNOLIA MAGPIE
MAIL MAIN MAKE MAMMAL MAMMOTH MAN MANAGE MANATEE MANDARIN MANDOLIN MANGO MANY MAP MAPLE MARATHON
MARBLE MARCH MARIGOLD MARINA MARINADE MARINE MARINER MARMALADE MARSHMALLOW MAT MATCHSTICK MAY MAZE
ME MEADOW MEADOWLARK MEAL MEALTIMES MEAN MEANDER MEANTIME MEASURE MEATBALL MEATLOAF MEDAL MEDICINE
MEDITATE MEERKAT MEET MEGAPHONE MELODY MELON MEMORIZE MEMORY MENU MERINGUE MERMAID METAL METEOR
METEORITE METRONOME MIDDLE MIDNIGHT MILK MILKSHAKE MILLION MIMOSA MIND MINERAL MINIMIZE MINT MINUTE
MIRACLE MIRROR MISCHIEVOUS MISSION MIST MIX MOAT MOCCASIN MODEL MOLE MOLECULE MOM MOMENT MOMENTUM
MONARCH MONEY MONKEY MONOTONOUS MONSOON MONSTER MONTH MONTHS MOO MOOD MOON MOONBEAM MOONFLOWER
MOONLIGHT MOONLIT MOONRISE MOONSHINE MOONSHOT MOONSTONE MOONSTRUCK MOONWALK MOOR MOORLAND MOOSE MOP
MORE MORNING MOSAIC MOSQUITO MOSS MOTH MOTHER MOTION MOTOR MOTORCYCLE MOUND MOUNTAIN MOUNTAINEER
MOUNTAINS MOUSE MOUSTACHE MOUTH MOUTHPIECE MOUTHWASH MOVE MOVEMENT MOVIE MUCH MUD MUFFIN MUG MULE
MUM MUSEUM MUSHROOM MUSIC MUSICAL MUSICIAN MUSTARD MY MYSELF MYSTERIOUS MYSTERY MYTH

NAIL NAME NAP NATURAL NATURE NAUSEOUS NAVIGATE NEAR NEAT NEBULA NECTAR NECTARINE NEEDLE NEIGHBOR
NEIGHBORHOOD NEITHER NERVOUS NEST NET NEVER NEW NEWSPAPER NEWT NEXT NICE NIGHT NIGHTCAP NIGHTFALL
NIGHTGOWN NIGHTINGALE NIGHTLIGHT NIGHTSHIRT NINE NINETEEN NO NOD NOISE NOISY NOMINATE NOODLE NOON
NOONTIME NORTH NORTHEAST NORTHWEST NOSE NOT NOTE NOTEBOOK NOTHING NOVEL NOW NUCLEUS NUMBER NUMERAL
NUT NUTCRACKER NUTMEG NUTRITIOUS NYMPH

OAF OAK OAR OASIS OAT OATCAKE OATH OATMEAL OBEDIENCE OBEDIENT OBELISK OBEY OBLIVION OBLONG OBOE
OBTAIN OBVIOUS OCARINA OCCASION OCEAN OCEANIC OCELOT OCHRE OCTAGON OCTAVE OCTOPUS ODD ODE ODIOUS
ODYSSEY OF OFF OFFICE OGRE OH OIL OILY OINK OKAPI OKAY OLD OLIVE OMEGA OMELETTE OMEN OMINOUS ON ONCE
ONE ONEROUS ONION ONLOOKER ONLY ONOMATOPOEIA ONTO OODLES OOH OOLONG OOPS OOZE OOZING OPACITY OPAL
OPAQUE OPEN OPENED OPENING OPERA OPERATE OPINION OPOSSUM OPPORTUNITY OPPOSITE OR ORANGE ORANGUTAN
ORB ORBIT ORBITAL ORCHARD ORCHESTRA ORCHID ORDER ORDINARY ORE OREGANO ORGAN ORGANIC ORIGAMI ORIGIN
ORIGINAL ORIOLE ORNAMENT OSCILLATE OSTRICH OTHER OTTER OUCH OUGHT OUNCE OUR OUT OUTAGE OUTBACK
OUTBOARD OUTBOUND OUTBREAK OUTBURST OUTCOME OUTCROP OUTDO OUTDOOR OUTDOORS OUTER OUTERMOST OUTFALL
OUTFIELD OUTFIT OUTFITTER OUTFOX OUTGOING OUTGROW OUTHOUSE OUTING OUTLANDISH OUTLAST OUTLAW OUTLINE
OUTLOOK OUTLYING OUTNUMBER OUTPOST OUTPUT OUTRAGE OUTRAGEOUS OUTREACH OUTRUN OUTSHINE OUTSIDE
OUTSIDER OUTSKIRTS OUTSMART OUTSPOKEN OUTSPREAD OUTSTANDING OUTSTRETCH OUTSTRIP OUTWARD OUTWEIGH
OUTWIT OVAL OVEN OVER OVERACT OVERCOAT OVEREAT OVERHEAD OVERJOYED OVERLOOK OVERNIGHT OVERWEIGHT OWE
OWL OWLET OWN OX OXYGEN OYSTER OZONE

PACKAGE PAGE PAGODA PAIL PAINT PAINTBALL PAINTBRUSH PAINTER PAINTING PAIR PAJAMAS PALACE PALM PAN
PANCAKE PANDA PANORAMA PANTHER PANTOMIME PAPAYA PAPER PAPERWEIGHT PAPRIKA PARACHUTE PARADE PARADIGM
PARADISE PARADOX PARAKEET PARALLEL PARASITES PARASOL PARK PARROT PARSLEY PARSNIP PARTNER PARTY
PASSPORT PATH PATTERN PAUSE PAW PAYMENT PEA PEACE PEACEFUL PEACETIME PEACH PEACOCK PEACOCKS PEAFOWL
PEAK PEANUT PEAR PEARL PEBBLE PECAN PECULIAR PEDAL PEEL PELICAN PEN PENCIL PENDULUM PENGUIN PENGUINS
PEOPLE PEPPER PEPPERMINT PEPPERONI PERFECT PERISCOPE PERSIMMON PERSON PET PETAL PHARAOHS PHEASANT
PHOTOGRAPH PHRASE PIANO PICKLE PICNIC PICTURE PIE PIG PIGEON PILGRIM PILLOW PILLOWCASE PILOT PIN
PINBALL PINE PINEAPPLE PINECONE PINK PINWHEEL PIONEER PIRATE PIROUETTE PISTACHIO PITCHER PIZZA PLACE
PLANE PLANET PLANETS PLANT PLASTIC PLATEAU PLATYPUS PLAY PLAYGROUND PLAYMATE PLAYROOM PLAYTHING
PLAYTIME PLEASANT PLEASE PLEASURE PLUM POCKET POCKETFUL POEM POET POETRY POINT POLICE POMEGRANATE
POND PONY POODLE POOL POOLSIDE POP POPCORN POPSICLE POPULARITY PORCUPINE PORPOISE PORRIDGE POSITION
POSSIBLE POSTCARD POSTMAN POT POTATO POTATOES POTTERY POUCH POUND PRAIRIE PRAISE PRECIOUS PRESENT
PRETTY PRETZEL PRINCE PRINCESS PROBLEM PROUD PUDDING PUDDLE PUFFIN PULL PUMP PUMPING PUMPKIN
PUMPKINS PUP PUPPY PURPLE PUSH PUT PUZZLE PYRAMID

QUACK QUADRILLE QUAGMIRE QUAIL QUAINT QUAINTLY QUAKE QUALITY QUANTITY QUARANTINE QUARREL QUARRY
QUARTER QUARTZ QUAY QUEASINESS QUEEN QUENCH QUEST QUESTION QUESTIONING QUEUE QUEUED QUEUEING QUEUES
QUEUING QUICHE QUICK QUICKLY QUICKSAND QUICKSTEP QUIET QUIETENING QUIETEST QUIETLY QUIETNESS QUILL
QUILT QUINCE QUINOA QUIP QUIT QUITE QUIZ QUOKKA QUOTE QUOTIENT

RABBIT RACCOON RACE RACKET RADAR RADIANT RADIATOR RADIO RADISH RAFT RAIL RAILROAD RAILWAY RAIN
RAINBOW RAINCLOUD RAINCOAT RAINDROP RAINDROPS RAINFALL RAINFOREST RAINPROOF RAINSTORM RAINWATER
RAINY RAISE RAISIN RASPBERRY RAT RAVEN RAVIOLI RAW REACH REACTION READ READING READY REAL REARWARD
REASON RECIPE RECITAL RECTANGLE RECUPERATE RED REED REEF REFRIGERATOR REGENERATE REHABILITATE
REINDEER REJUVENATE RELATE RELATIVE RELATIVELY RELAXED REMEMBER REMOTE REPEAT RESCUE RESERVOIR REST
RESTAURANT REUNION RHINOCEROS RHUBARB RHYME RHYTHM RHYTHMIC RHYTHMS RIB RIBBON RICE RIDDLE RIDE
RIGHT RIGHTEOUS RIGMAROLE RING RIPE RISE RIVER RIVERBANK RIVERBED RIVERSIDE ROAD ROADBLOCK ROADHOUSE
ROADSIDE ROADWAY ROAM ROAR ROAST ROBIN ROBOT ROCK ROCKET ROD ROOF ROOFTOP ROOKIE ROOM ROOMMATE ROOST
ROOSTER ROOT ROPE ROSE ROSEMARY ROUND ROUNDABOUT ROUTE ROW ROWBOAT ROYAL RUB RUBBISH RUBY RUG RUIN
RUN

SAD SADDLE SAFARI SAFE SAIL SAILBOAT SAILCLOTH SAILING SAILOR SALAD SALAMANDER SALAMI SALMON SALT
SAME SAND SANDALS SANDBOX SANDCASTLE SANDPAPER SANDPIT SANDSTORM SANDWICH SAP SAPLING SAPPHIRE
SARDINE SAT SATCHEL SATURATE SAUCE SAUCEPAN SAUCER SAUNA SAUSAGE SAW SAXOPHONE SAY SCALLOP SCARECROW
SCARF SCARLET SCHOOL SCHOOLBAG SCHOOLBOOK SCHOOLROOM SCHOOLYARD SCIENCE SCISSORS SCOOP SCOOTER
SCORPION SCOUT SCRAMBLE SCRATCH SCRATCHED SCRATCHING SCREAM SCREECH SCREECHED SCREECHING SCREEN
SCRIBBLE SCRIPT SCRUNCH SEA SEABIRD SEABOARD SEACOAST SEAFLOOR SEAFOOD SEAFRONT SEAGOING SEAGULL
SEAHORSE SEAL SEAMSTRESS SEAPORT SEASHELL SEASHELLS SEASHORE SEASICK SEASIDE SEASON SEASONAL SEAT
SEAWEED SECRET SEE SEED SEEDLING SEESAW SEESAWS SEIZE SEMICIRCLE SENATE SEPARATE SEPTEMBER SEQUEL
SEQUENCE SEQUOIA SEQUOIAS SERENADE SERIOUS SET SEVEN SEVENTEEN SEVENTH SEVERAL SHADE SHADOW SHAMPOO
SHAMROCK SHARK SHE SHEEP SHEEPDOG SHEEPSKIN SHELL SHELTER SHEPHERD SHIELD SHIMMER SHINE SHIP
SHIPWRECK SHIPYARD SHOE SHOELACE SHOP SHORE SHORELINE SHORT SHORTBREAD SHOULD SHOULDER SHOUT SHRIMP
SHRINK SHRUBS SHUTTLE SHY SIDEWALK SIGHTSEEING SIGN SILENCE SILHOUETTE SILK SILVER SIMPLE SING SIP
SISTER SIT SIX SIXTEEN SKATEBOARD SKELETON SKETCH SKI SKIP SKIRT SKY SKYLIGHT SKYLINE SLEEP SLEEPY
SLEEPYHEAD SLEIGH SLIDE SLINGSHOT SLIPPER SLIPPERS SLOTH SLOW SLY SMALL SMILE SMOOTH SMOOTHIE SNAIL
SNAKE SNAPSHOT SNEEZE SNOW SNOWBALL SNOWDRIFT SNOWDROP SNOWFALL SNOWFLAKE SNOWFLAKES SNOWMAN
SNOWSTORM SO SOAP SOAPSUDS SOAR SOARING SOCK SODA SOFA SOFT SOIL SOLAR SOLITUDE SOMBRERO SOMEDAY
SOMEONE SOMERSAULT SOMETHING SOMETIME SOMEWHERE SON SONATA SONG SONGBIRD SOON SOOTHE SOOTHING
SOOTHSAYER SOUL SOUND SOUNDLESS SOUNDPROOF SOUNDTRACK SOUNDWAVE SOUP SOUTH SOUTHBOUND SOUTHEAST
SOUTHWEST SOUVENIR SOYBEAN SPACE SPACESHIP SPACIOUS SPAGHETTI SPARK SPARKLE SPARROW SPEARMINT
SPECIAL SPEECH SPEED SPEEDBOAT SPELLBOUND SPHINX SPIDER SPIN SPINACH SPIRAL SPLASH SPLENDID SPLOTCH
SPONTANEOUS SPOOKY SPOON SPORT SPOTLIGHT SPRIGHTLY SPRING SPRINGBOARD SPRINGBOK SPRINGS SPRINGTIME
SPRINKLE SPRINKLER SPRINT SPROUT SPRUCE SPY SQUADRON SQUARE SQUASH SQUAWK SQUEAK SQUEAKED SQUEAKIER
SQUEAKIEST SQUEAKS SQUEAKY SQUEAL SQUEAMISH SQUEEGEE SQUEEZE SQUEEZING SQUELCH SQUID SQUIGGLE
SQUIRREL STADIUM STAIR STAIRCASE STAIRWAY STAMP STAND STAR STARCH STARFISH STARLIGHT STARLING START
STATION STATUE STAY STEADILY STEADY STEAM STEAMBOAT STEAMROLLER STEP STICK STILL STITCH STOMACH
STONE STOOL STOP STOPPING STOPWATCH STORM STORY STORYBOOK STORYTELLER STRAIGHT STRAIGHTEN STRANGE
STRANGER STRANGEST STRAW STRAWBERRY STREAM STREAMLINE STREAMS STREET STREETCAR STREETLIGHT STRENGTH
STRENGTHEN STRENGTHS STRETCH STRETCHED STRETCHING STRICT STRING STRINGS STRIPE STROLL STRONG
STRONGER STRONGEST STRONGHOLD STRUGGLE STUDENT STUDIO SUGAR SUGARCANE SUIT SUITCASE SUMMER SUN
SUNBEAM SUNDAE SUNDIAL SUNFLOWER SUNGLASSES SUNLIGHT SUNNY SUNRISE SUNSCREEN SUNSET SUNSHINE SUNSPOT
SUPER SUPERMARKET SUPREME SURPRISE SWALLOW SWAN SWARM SWAY SWEATER SWEATSHIRT SWEET SWEETCORN
SWEETHEART SWEETNESS SWIFT SWIFTLY SWIM SWIMMING SWIMSUIT SWING SWINGING SWINGS SWIRL SWISH SWITCH
SWOOP SWOOPING SWOOSH SYCAMORE SYMPHONY

TABLE TABLECLOTH TADPOLE TAIL TAKE TALE TALK TALL TAMBOURINE TANGENT TANGERINE TAP TAPIOCA TATTOO
TEA TEACH TEACHER TEACHING TEACUP TEACUPS TEAM TEAMMATE TEAMWORK TEAPOT TEARDROP TEAROOM TEASPOON
TEDIOUS TEENAGER TEEPEE TEETH TELEPHONE TELESCOPE TELEVISION TEMPLE TEN TENNIS TENT TERRIER TEST
THANK THANKS THAT THE THEATER THEM THEN THEREFORE THESAURUS THEY THIMBLE THING THINK THIRD THIRST
THIRSTY THIRTEEN THIS THISTLE THOUGH THOUGHT THOUGHTFUL THOUGHTS THOUSAND THREAD THREE THRESHOLD
THRIFTY THRILL THROAT THROUGH THROUGHOUT THROW THRUSH THUMB THUMBPRINT THUNDER THUNDERSTORM TICKET
TIDE TIE TIGER TIGHTROPE TIME TIMER TIMETABLE TIN TINY TIP TIPTOE TIRAMISU TO TOAD TOADSTOOL TOAST
TOASTER TODAY TOE TOFFEE TOFU TOGETHER TOKEN TOLERATE TOMATO TOMATOES TOMORROW TONGUE TOO TOOLBOX
TOOLSHED TOOTH TOOTHACHE TOOTHBRUSH TOOTHLESS TOOTHPASTE TOOTHPICK TOP TOPAZ TOPICAL TORCH TORNADO
TORTILLA TORTOISE TOUCAN TOUCH TOUCHDOWN TOUR TOURIST TOWEL TOWER TOWN TOY TRACTOR TRAFFIC TRAIN
TRAMPOLINE TRAVEL TREASURE TREAT TREE TREEHOUSE TREETOP TREMENDOUS TRIANGLE TRICYCLE TRIO TRIP
TROMBONE TROPICAL TROUBLE TROUT TRUCK TRUE TRUMPET TRUNK TRY TSUNAMI TUB TUBA TUG TUITION TULIP TUNA
TUNE TUNEFUL TUNNEL TURKEY TURN TURNIP TURQUOISE TURTLE TUXEDO TWEET TWELFTH TWELFTHS TWELVE TWIG
TWILIGHT TWINKLE TWIRL TWIST TWO TYPHOON

UGLY UKULELE UMBRELLA UMPTEEN UNAWARE UNCLE UNDER UNDERSTAND UNDERWATER UNDO UNICORN UNICYCLE
UNIFORM UNIMAGINABLE UNION UNIQUE UNIT UNITE UNITED UNIVERSE UNSEEN UNTIE UNUSUAL UP UPON UPPER
UPRIGHT UPROAR UPSTAIRS UPWARD URANIUM URGE URN US USAGE USE USED USEFUL USER USUAL UTILITY UTOPIA
UTOPIAN

VACATION VACUUM VALIDATE VALLEY VAN VANILLA VARIOUS VASE VEGETABLE VEHICLE VEIL VELOCITY VELVET
VERANDA VERY VIBRATION VIDEO VIEW VILLAGE VINE VINEGAR VINEYARD VIOLA VIOLET VIOLIN VIRTUOSO VISIT
VISITOR VITAMIN VOCABULARY VOICE VOID VOLCANIC VOLCANO VOLLEYBALL VOLUME VOLUNTEER VOWEL VOYAGE

WAFFLE WAG WAGON WAIT WAKE WALK WALKWAY WALL WALLPAPER WALNUT WALRUS WARDROBE WARM WARMTH WARTHOG
WAS WASABI WASH WASP WATCH WATER WATERCOLOR WATERFALL WATERMELON WAVE WAX WAY WE WEALTH WEALTHY
WEASEL WEATHER WEATHERED WEATHERVANE WEAVE WEB WEED WEEK WEEKDAY WEEKEND WEEKENDS WEIGHT WEIGHTLESS
WEIGHTS WELCOME WELL WEST WET WHALE WHAT WHEAT WHEEL WHEELBARROW WHEELCHAIR WHEN WHENEVER WHIRLPOOL
WHIRLWIND WHISKER WHISKERS WHISPER WHISTLE WHITE WHO WHOA WHOLE WHOLESOME WHOOSH WHY WIDE WIFE
WIGGLE WILD WILDCAT WILDFLOWER WILDLIFE WILL WILLOW WIN WIND WINDMILL WINDOW WINDSCREEN WINDSHIELD
WING WINTER WINTERTIME WISH WITCH WITH WITHOUT WIZARD WOLF WOMAN WOMBAT WONDER WONDERFUL WONDERLAND
WOOD WOODCHUCK WOODCUT WOODCUTTER WOODEN WOODLAND WOODLANDS WOODLOUSE WOODPECKER WOODPILE WOODSHED
WOODWIND WOODWORK WOOL WORD WORK WORKSHOP WORLD WORM WOULD WOW WREATH WRECK WREN WRISTWATCH WRITE

XYLOPHONE

YACHT YAK YAM YARD YARN YAWN YEAR YEARBOOK YELLOW YES YESTERDAY YET YETI YIPPEE YOGA YOGHURT YOU
YOUNG YOUR YOURSELF YOUTH YOUTHFUL

ZEAL ZEALOUS ZEBRA ZERO ZIGZAG ZIP ZODIAC ZOMBIE ZONE ZOO ZOOKEEPER ZOOM ZOOMING ZUCCHINI
