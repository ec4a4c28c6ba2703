#!/bin/bash
# Runs test/large_replies.sh with seven million characters, which takes about 5 GB of memory.
exec "$(dirname "$0")/../test/large_replies.sh" 70
