<!doctype html>
<meta charset="utf-8">
<title>A page with no styles or content policy, to open exported files in</title>
