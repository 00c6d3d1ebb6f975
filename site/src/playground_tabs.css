#chosen-playground { scroll-margin: 120px 50px 30px }
