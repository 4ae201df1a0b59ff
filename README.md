# The Floor Is a Screen

A terminal puzzle in which a camera copies part of the room onto a walkable screen.
