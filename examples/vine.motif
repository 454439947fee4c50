. . . . . . . . .
           / \
. . . . . . . . .
           \ /
. .-.-. . . . . .
 /  |  \   \|/
. . . . . . . . .
   /|\   \  |  /
. . . . . .-.-. .
   / \
. . . . . . . . .
   \ /
. . . . . . . . .
