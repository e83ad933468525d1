# Live comment tokenizer
A library for a C++ chat server, which turns raw livestream comments into text, emotes, mentions and
product links, and trims them to a display width.
