# A helper for the other scripts to source. It isn't a test, so it doesn't begin with #!.

# Checks that the account in the log $1 adds up to a full battery of $2 mAh, to the picocoulomb.
expect_account_of() {
  tr -d , < "$1" | awk -v capacity="$2" '
    $1 == "drawn" || $1 == "left" { charge += $NF }
    END { exit charge != capacity * 3.6e12 }' ||
    { echo "the account doesn't add up to $2 mAh: $(tail -n 7 "$1")"; exit 1; }
}
