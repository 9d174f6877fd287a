# sh survivor.sh waits|exits
# A helper that leaves its command's section, once the test has made the file `ended`.
for _ in $(seq 1200); do [ -e ended ] && break; sleep 0.05; done
echo leave swap >&3
echo $$ > left
[ "$1" = exits ] || read -r _ <&4
