. . . . . . .
 \    |    /
. .-. . .-. .
  |\ / \ /|
. . . . . . .
   /     \
.-. . . . .-.
   \     /
. . . . . . .
  |/ \ / \|
. .-. . .-. .
 /    |    \
. . . . . . .
