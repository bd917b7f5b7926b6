<!doctype html>
<img src="img/logo.svg" alt=""> Half price
