<!doctype html>
<html lang="en">
<head>
  <meta charset="utf-8">
  <meta name="viewport" content="width=device-width, initial-scale=1">
  <title>The Uncooking Fridge</title>
  <meta name="description" content="A puzzle about a fridge that runs recipes backward. Turn the leftovers into tonight's dinner.">
  <meta name="theme-color" content="#17454d">
  <link rel="icon" href="icon.svg">
  %SCRIPTS%
  %STYLES%
</head>
<body></body>
</html>
