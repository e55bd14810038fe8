# Notes

## Open questions
- **May a file go in space that can't be protected?** The spec speaks of "protected" files, so there seem to be others. Here a file goes there only if the user asks, and it's then listed as unprotected.
- **What is a simulated drive?** Here it's a folder, POOL/LOCATION/NAME, with a declared capacity. Deleting the folder loses the drive.
- **What replaces a lost drive?** Here it's a drive with the same name, location and capacity. The spec only adds drives, so none can be retired, resized or moved.

## Rules that must always hold
1. No parity group has two members at one location.
2. If I lose any one location, I get every protected file back, byte for byte, even if the power failed during an earlier command.
3. No drive is filled beyond its capacity, counting the program's own records.
4. Space and files that can't survive the loss of a location are reported, and never counted as safe.
5. Adding a drive keeps the groups that I have, and copies only what its plan lists.
6. I'm never handed a damaged photo as if it were whole.
