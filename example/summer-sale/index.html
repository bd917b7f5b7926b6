<!doctype html>
<meta charset="utf-8">
<meta name="ad.size" content="width=300,height=250">
<link rel="stylesheet" href="css/banner.css">
<a class="banner" href="https://shop.example/summer">
  <img src="img/logo.svg" alt="Summer sale">
  <iframe src="price.html" title="Price"></iframe>
</a>
