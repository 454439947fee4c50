.-. . . . .-.
|           |
. . . . . . .
    |/ \|
. .-. . .-. .
   / \|/ \
. . .-.-. . .
   \ /|\ /
. .-. . .-. .
    |\ /|
. . . . . . .
|           |
.-. . . . .-.
