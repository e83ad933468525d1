#!/bin/sh
# Builds the library and its C++ callers, and runs them. It needs make, g++ and ICU.
set -eu

stet build --lib c comments.stet -o dist/c
make -s -j4 -C hosts/cpp demo check

printf '%s\n' '＠小美 ３号链接还有吗【比心】#99 🇨🇳🇨🇳' '太好看了买买买买买买买买买买买买买 #12 冲冲冲' \
  '太好看了买它买它买它买它买它买它买 #12 冲冲冲' | dist/overlay 38 > dist/overlay.txt
diff -u - dist/overlay.txt <<'END'
＠小美 ３号链接还有吗【比心】#99 🇨🇳🇨🇳  (31 columns)
  mention 小美: "＠小美"
  text: " "
  product 3: "３号链接"
  text: "还有吗"
  emote 2: "【比心】"
  text: "#99 🇨🇳🇨🇳"
太好看了买买买 #12 冲冲冲  (25 columns)
  text: "太好看了买买买 "
  product 12: "#12"
  text: " 冲冲冲"
太好看了买它买它买它买它买它买它买 …  (37 columns)
  text: "太好看了买它买它买它买它买它买它买 "
  ellipsis: "…"
END

# The demo takes one width, and nothing else.
for arguments in '' '-1' '40x' '40 40'; do
  status=0
  dist/overlay $arguments < /dev/null > dist/overlay.txt 2> dist/usage.txt || status=$?
  test "$status" -eq 2
  test ! -s dist/overlay.txt
  echo 'usage: overlay WIDTH < comments.txt' | diff -u - dist/usage.txt
done
