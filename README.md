# Skeleton Animation Blender

A library for C++ games that blends a character's walking, running and one-off gestures, with the
footfalls kept in step. It's written in Stet.
