# What the scripts in this folder share. Each sets $deadline, in seconds, before it waits.

# wait_for TEST...: waits up to $deadline seconds for the test to pass.
wait_for() {
  for _ in $(seq $((deadline * 10))); do
    if "$@"; then return; fi
    sleep 0.1
  done
  echo "still not true after $deadline seconds: $*"
  exit 1
}

# send_index SECTION DAY: sends an index for the Packages list on standard input.
send_index() (
  mkdir -p "m/incoming/dists/$1"
  cd "m/incoming/dists/$1"
  cat > Packages
  printf 'Date: Mon, %s Jan 2024 00:00:00 UTC\nSHA256:\n %s %s Packages\n' \
    "$2" "$(sha256sum < Packages | cut -c -64)" "$(wc -c < Packages)" > Release
)

# skip_without_apt: ends the script as skipped, unless APT and its tools are installed.
skip_without_apt() {
  for tool in apt-get dpkg-deb dpkg-scanpackages; do
    command -v $tool > /dev/null || { echo "$tool isn't installed" > "$SKIP_FILE"; exit 0; }
  done
}
