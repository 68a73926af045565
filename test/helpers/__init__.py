"""What the scripts in test/ and slow/ share. Nothing here runs by itself."""
