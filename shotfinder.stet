// Divides a stream of raw picture frames into shots and the transitions between them.
