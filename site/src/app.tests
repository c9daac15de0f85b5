import test_tabs { css, open_tab }

test "every food has a picture" with test_tabs { expect open_tab("/").count(css(".picture")) == 20 }
