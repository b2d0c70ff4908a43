#!/bin/sh
# Builds the package for Python, calls it from there, and runs the large studies through it.
set -e

rm -rf tmp/hosts
stet build --lib python comparable.stet -o tmp/hosts/wheel
python3 -m zipfile -e tmp/hosts/wheel/*.whl tmp/hosts/packages
export PYTHONPATH=tmp/hosts/packages
python3 -B hosts/test_python.py
python3 -B hosts/test_large_studies.py
