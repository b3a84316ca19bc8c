# A treasure hunt. Change the places, times and riddles to your own.
title: Maya's birthday treasure hunt
start: Back door
cake: Garage
length: 30m
# How long a team takes to find an envelope, read the riddle and solve it.
clue time: 2m

team: Red Foxes
  reading level: 1
  pace: slow
  clue time: 2m30s
team: Blue Owls
  reading level: 2
team: Green Frogs
  reading level: 2
team: Gold Lions
  reading level: 3
  pace: fast

# Give each walk and each "sees" once, since they go both ways. Longer walks are worked out for you.
# The answer to a riddle is the place that it's listed under, and " / " starts a new line.

place: Back door
  walk to Hall: 10s
  walk to Flower pots: 10s
  walk to Washing line: 20s
  walk to Swing: 30s

# A place with no riddles is only walked through.
place: Hall
  walk to Fridge: 10s
  walk to Sofa: 10s
  walk to Boots: 10s
  walk to Bath: 25s

place: Fridge
  hide: behind a magnet on the door
  riddle 1: I am cold. / I keep the milk.
  riddle 2: I hum all day and I hum all night. / Open my door and on comes a light.
  riddle 3: It's winter within me, whatever the season. / Your butter stays solid, and I am the reason.

place: Sofa
  hide: under the left cushion
  walk to Bookcase: 10s
  sees: Bookcase
  riddle 1: I am big and soft. / Sit on me to see TV.
  riddle 2: I have two arms but I can't hug. / I sit all day beside the rug.
  riddle 3: I swallow your coins and I hide the remote, / and seat three abreast in my cushiony coat.

place: Bookcase
  hide: on the bottom shelf
  riddle 1: Books sit on me.
  riddle 2: I'm full of stories, row on row. / Where do all the readers go?
  riddle 3: A hundred spines, yet not one bone, / and countless tales, though none my own.

place: Boots
  hide: inside the biggest boot
  walk to Mailbox: 25s
  riddle 1: Put us on to jump in mud.
  riddle 2: We come in twos and love the rain. / Pull us on and splash again!
  riddle 3: We've soles and we've heels, but no feet of our own. / We'll wade through a puddle, but never alone.

place: Bath
  hide: taped beside the taps
  walk to Bed: 10s
  riddle 1: Fill me up. / Get in and get wet!
  riddle 2: Bubbles and ducks both float in me. / I'm like a warm and tiny sea.
  riddle 3: The cleaner you get, the grubbier I grow. / Pull out my plug, and away it will flow.

place: Bed
  hide: under the pillow
  riddle 1: You nap on me.
  riddle 2: You make me each morning and mess me each night. / You lie down on me when you turn out the light.
  riddle 3: I've a head and a foot, and four legs beside. / I'm where your adventures in dreamland reside.

place: Mailbox
  hide: inside
  walk to Gate: 15s
  sees: Gate
  riddle 1: The mail goes in me.
  riddle 2: I eat up letters every day, / until you take them all away.
  riddle 3: I'm stuffed full of letters, yet cannot spell. / I guard all your news, but I never tell.

place: Gate
  hide: tied to the post
  walk to Garage: 20s
  walk to Apple tree: 40s
  riddle 1: I am in the fence. / I open and shut.
  riddle 2: I'm a door with no house, and I stand by the street. / I'm the very first thing that your visitors meet.
  riddle 3: I hinge on your coming, I latch when you go. / I'm the part of the fence that can move to and fro.

place: Flower pots
  hide: under the blue pot
  walk to Hose: 15s
  riddle 1: We are pots. / Plants sit in us.
  riddle 2: We're full of dirt, but no one minds. / We grow you blooms of many kinds.
  riddle 3: We're pots that have never been used for a stew. / We're homes for a daisy or tulip or two.

place: Hose
  hide: tucked in the reel
  walk to Shed: 25s
  walk to Garage: 30s
  riddle 1: I am long. / I get the grass wet.
  riddle 2: I look like a snake, all long and green. / I spray the car to get it clean.
  riddle 3: A serpent lies coiled, but he's nothing to fear. / Just twist on his tail, and the rain will appear.

place: Washing line
  hide: pegged inside a sock
  walk to Sandbox: 20s
  walk to Shed: 25s
  riddle 1: Wet socks hang on me.
  riddle 2: Shirts and trousers dance on me, / pegged up high for all to see.
  riddle 3: I wear all your clothes, though I'm terribly thin. / The moment it rains, they are hurried back in.

place: Swing
  hide: taped under the seat
  walk to Sandbox: 15s
  walk to Apple tree: 20s
  sees: Sandbox, Apple tree
  riddle 1: Sit on me. / Go up, up, up!
  riddle 2: Back and forth and to and fro. / Kick your legs and up you go!
  riddle 2: Give me a push and I'll fly to the sky, / then come back again. Now, what am I?
  riddle 3: I travel for miles without leaving my place, / a pendulum putting the wind in your face.

place: Sandbox
  hide: under the bucket
  walk to Bird feeder: 20s
  riddle 1: Dig in my sand.
  riddle 2: I'm a beach without a sea. / Come and build a fort in me.
  riddle 3: My castles rise daily and crumble by night. / I'm a desert with corners, a digger's delight.

place: Apple tree
  hide: in the lowest fork
  walk to Bird feeder: 25s
  riddle 1: I am a tree. / Pick my red snack.
  riddle 2: I have a trunk, but I'm not grey. / I drop the fruit you eat each day.
  riddle 3: My bark is quite silent, my blossom is sweet. / In autumn, a pie's worth will land at your feet.

place: Bird feeder
  hide: at the foot of the pole
  walk to Shed: 30s
  riddle 1: Birds eat from me.
  riddle 2: I'm full of seeds that never grow. / My hungry friends fly to and fro.
  riddle 3: My restaurant's diners all drop from the sky. / Each one has a bill, but they eat and then fly.

place: Shed
  hide: under the watering can by the door
  riddle 1: I am a hut. / The rake is in me.
  riddle 2: I'm a little wooden house, / home to a mower and maybe a mouse.
  riddle 3: I've forks that have never been laid for a meal, / and spades, though no playing cards ready to deal.

place: Garage
  riddle 1: The car naps in me.
  riddle 2: My door rolls up, my floor is hard. / I'm the car's own bedroom in the yard.
  riddle 3: I'm a stable for horsepower, roomy and dry. / Your quest's nearly over, so give me a try.
